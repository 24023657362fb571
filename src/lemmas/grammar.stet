// Once a part of a code has been read, no bits that follow can change how it reads.
part of grammar

proof fn unsigned_ignores_the_rest(cut: [Bool], whole: [Bool], at: Int, width: Int) {
  about cut.is_prefix_of(whole), unsigned(cut, at, width)
  claim if cut.is_prefix_of(whole) and unsigned(cut, at, width) is some(part) {
    unsigned(whole, at, width) == part
  }
}

proof fn zeros_ignore_the_rest(cut: [Bool], whole: [Bool], at: Int) {
  about cut.is_prefix_of(whole), zeros(cut, at)
  claim if cut.is_prefix_of(whole) and zeros(cut, at) is some(part) { zeros(whole, at) == part }
}

proof fn below_ignores_the_rest(cut: [Bool], whole: [Bool], at: Int, bound: Int) {
  about cut.is_prefix_of(whole), below(cut, at, bound)
  claim if cut.is_prefix_of(whole) and below(cut, at, bound) is some(part) {
    below(whole, at, bound) == part
  }
}

proof fn natural_ignores_the_rest(cut: [Bool], whole: [Bool], at: Int, order: Int, most: Int) {
  about cut.is_prefix_of(whole), natural(cut, at, order, most)
  claim if cut.is_prefix_of(whole) and natural(cut, at, order, most) is some(part) {
    natural(whole, at, order, most) == part
  }
}

proof fn signed_ignores_the_rest(cut: [Bool], whole: [Bool], at: Int, order: Int, most: Int) {
  about cut.is_prefix_of(whole), signed(cut, at, order, most)
  claim if cut.is_prefix_of(whole) and signed(cut, at, order, most) is some(part) {
    signed(whole, at, order, most) == part
  }
}

proof fn number_runs_ignore_the_rest(cut: [Bool], whole: [Bool], at: Int, left: Int, next: Int) {
  about cut.is_prefix_of(whole), number_runs(cut, at, left, next)
  claim if cut.is_prefix_of(whole) and number_runs(cut, at, left, next) is some(part) {
    number_runs(whole, at, left, next) == part
  }
}

proof fn numbers_ignore_the_rest(cut: [Bool], whole: [Bool], at: Int, most: Int) {
  about cut.is_prefix_of(whole), numbers(cut, at, most)
  claim if cut.is_prefix_of(whole) and numbers(cut, at, most) is some(part) {
    numbers(whole, at, most) == part
  }
}

proof fn scatter_ignores_the_rest(
  cut: [Bool],
  whole: [Bool],
  at: Int,
  left: Int,
  least: Int,
  spread: Int,
) {
  about cut.is_prefix_of(whole), scatter(cut, at, left, least, spread)
  claim if cut.is_prefix_of(whole) and scatter(cut, at, left, least, spread) is some(part) {
    scatter(whole, at, left, least, spread) == part
  }
}

proof fn trail_ignores_the_rest(
  cut: [Bool],
  whole: [Bool],
  at: Int,
  left: Int,
  previous: Int,
  order: Int,
) {
  about cut.is_prefix_of(whole), trail(cut, at, left, previous, order)
  claim if cut.is_prefix_of(whole) and trail(cut, at, left, previous, order) is some(part) {
    trail(whole, at, left, previous, order) == part
  }
}

proof fn column_ignores_the_rest(cut: [Bool], whole: [Bool], at: Int, count: Int) {
  about cut.is_prefix_of(whole), column(cut, at, count)
  claim if cut.is_prefix_of(whole) and column(cut, at, count) is some(part) {
    column(whole, at, count) == part
  }
}

proof fn pick_runs_ignore_the_rest(cut: [Bool], whole: [Bool], at: Int, pool: Int, picked: Int) {
  about cut.is_prefix_of(whole), pick_runs(cut, at, pool, picked)
  claim if cut.is_prefix_of(whole) and pick_runs(cut, at, pool, picked) is some(part) {
    pick_runs(whole, at, pool, picked) == part
  }
}

proof fn skips_ignore_the_rest(
  cut: [Bool],
  whole: [Bool],
  at: Int,
  left: Int,
  order: Int,
  most: Int,
) {
  about cut.is_prefix_of(whole), skips(cut, at, left, order, most)
  claim if cut.is_prefix_of(whole) and skips(cut, at, left, order, most) is some(part) {
    skips(whole, at, left, order, most) == part
  }
}

proof fn ranks_ignore_the_rest(cut: [Bool], whole: [Bool], at: Int, left: Int, pool: Int) {
  about cut.is_prefix_of(whole), ranks(cut, at, left, pool)
  claim if cut.is_prefix_of(whole) and ranks(cut, at, left, pool) is some(part) {
    ranks(whole, at, left, pool) == part
  }
}

proof fn roster_ignores_the_rest(cut: [Bool], whole: [Bool], at: Int, pool: Int) {
  about cut.is_prefix_of(whole), roster(cut, at, pool)
  claim if cut.is_prefix_of(whole) and roster(cut, at, pool) is some(part) {
    roster(whole, at, pool) == part
  }
}

proof fn grid_ignores_the_rest(cut: [Bool], whole: [Bool], at: Int) {
  about cut.is_prefix_of(whole), grid(cut, at)
  claim if cut.is_prefix_of(whole) and grid(cut, at) is some(part) { grid(whole, at) == part }
}

proof fn angle_unit_ignores_the_rest(cut: [Bool], whole: [Bool], at: Int) {
  about cut.is_prefix_of(whole), angle_unit(cut, at)
  claim if cut.is_prefix_of(whole) and angle_unit(cut, at) is some(part) {
    angle_unit(whole, at) == part
  }
}

proof fn length_ignores_the_rest(cut: [Bool], whole: [Bool], at: Int, unit: Int) {
  about cut.is_prefix_of(whole), length(cut, at, unit)
  claim if cut.is_prefix_of(whole) and length(cut, at, unit) is some(part) {
    length(whole, at, unit) == part
  }
}

proof fn row_ignores_the_rest(cut: [Bool], whole: [Bool], at: Int) {
  about cut.is_prefix_of(whole), row(cut, at)
  claim if cut.is_prefix_of(whole) and row(cut, at) is some(part) { row(whole, at) == part }
}

proof fn arc_ignores_the_rest(cut: [Bool], whole: [Bool], at: Int) {
  about cut.is_prefix_of(whole), arc(cut, at)
  claim if cut.is_prefix_of(whole) and arc(cut, at) is some(part) { arc(whole, at) == part }
}

proof fn gaps_ignore_the_rest(cut: [Bool], whole: [Bool], at: Int, members: Int) {
  about cut.is_prefix_of(whole), gaps(cut, at, members)
  claim if cut.is_prefix_of(whole) and gaps(cut, at, members) is some(part) {
    gaps(whole, at, members) == part
  }
}

proof fn sources_ignore_the_rest(cut: [Bool], whole: [Bool], at: Int, cast: Int) {
  about cut.is_prefix_of(whole), sources(cut, at, cast)
  claim if cut.is_prefix_of(whole) and sources(cut, at, cast) is some(part) {
    sources(whole, at, cast) == part
  }
}

proof fn turn_ignores_the_rest(cut: [Bool], whole: [Bool], at: Int) {
  about cut.is_prefix_of(whole), turn(cut, at)
  claim if cut.is_prefix_of(whole) and turn(cut, at) is some(part) { turn(whole, at) == part }
}

proof fn scale_ignores_the_rest(cut: [Bool], whole: [Bool], at: Int) {
  about cut.is_prefix_of(whole), scale(cut, at)
  claim if cut.is_prefix_of(whole) and scale(cut, at) is some(part) { scale(whole, at) == part }
}

proof fn transform_ignores_the_rest(cut: [Bool], whole: [Bool], at: Int) {
  about cut.is_prefix_of(whole), transform(cut, at)
  claim if cut.is_prefix_of(whole) and transform(cut, at) is some(part) {
    transform(whole, at) == part
  }
}

proof fn original_ignores_the_rest(cut: [Bool], whole: [Bool], at: Int, cast: Int, before: Int) {
  about cut.is_prefix_of(whole), original(cut, at, cast, before)
  claim if cut.is_prefix_of(whole) and original(cut, at, cast, before) is some(part) {
    original(whole, at, cast, before) == part
  }
}

proof fn stragglers_ignore_the_rest(cut: [Bool], whole: [Bool], at: Int, members: Int) {
  about cut.is_prefix_of(whole), stragglers(cut, at, members)
  claim if cut.is_prefix_of(whole) and stragglers(cut, at, members) is some(part) {
    stragglers(whole, at, members) == part
  }
}

proof fn shape_ignores_the_rest(
  cut: [Bool],
  whole: [Bool],
  at: Int,
  members: Int,
  cast: Int,
  before: Int,
) {
  about cut.is_prefix_of(whole), shape(cut, at, members, cast, before)
  claim if cut.is_prefix_of(whole) and shape(cut, at, members, cast, before) is some(part) {
    shape(whole, at, members, cast, before) == part
  }
}

proof fn groups_ignore_the_rest(
  cut: [Bool],
  whole: [Bool],
  at: Int,
  waiting: Int,
  cast: Int,
  before: Int,
) {
  about cut.is_prefix_of(whole), groups(cut, at, waiting, cast, before)
  claim if cut.is_prefix_of(whole) and groups(cut, at, waiting, cast, before) is some(part) {
    groups(whole, at, waiting, cast, before) == part
  }
}

proof fn formations_ignore_the_rest(cut: [Bool], whole: [Bool], at: Int, count: Int, cast: Int) {
  about cut.is_prefix_of(whole), formations(cut, at, count, cast)
  claim if cut.is_prefix_of(whole) and formations(cut, at, count, cast) is some(part) {
    formations(whole, at, count, cast) == part
  }
}

// So a code that's cut short is never a code, whatever its checksum says.
pub proof fn no_code_starts_another(cut: [Symbol], whole: [Symbol]) {
  require cut.is_prefix_of(whole), cut.size < whole.size
  claim not (is_code(cut) and is_code(whole))

  prove bits_of(cut).is_prefix_of(bits_of(whole))
}

// If the last listing can be read, so can each one before it.
pub proof fn listings_have_no_gap(bits: [Bool], at: Int, count: Int, cast: Int) {
  claim if listings(bits, at, count, cast) is not none {
    every f in 0..=count { listings(bits, at, f, cast) is not none }
  }
}
