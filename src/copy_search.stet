// Finds groups that stand as a transformed copy of others. Two pairs of marks suggest a transform,
// which is tried on their companions, and then on everyone if that goes well.
import ./copy_fit { Fit, Sums }
import ./layout { Layout }
import ./show { Dancer }

pub data Pair { member: Dancer, source: Dancer }

// The pairs are in the order of their members.
pub data Likeness { back: Size, is_mirrored: Bool, pairs: List<Pair> }

pub fn Likeness.members(self) -> List<Dancer> { @pairs.map(pair => pair.member) }
pub fn Likeness.sources(self) -> List<Dancer> { @pairs.map(pair => pair.source) }

// `source` is the formation that came `back` before `target`, and for 0 is the same one.
pub data Search { target: read Layout, source: read Layout, back: Size, slack: F64 }

// Older formations get a quick look for large groups, so that long shows stay quick to encode.
pub const recent_formations = 8
const quick_seeds = 16

// A copy of other dancers' marks is found if it includes one of these evenly spread anchors.
const max_anchors = 40
const guesses_per_anchor = 3
const lookalikes_per_anchor = 4

// However unsure a fit is, a miss of three times the slack is too much.
const max_doubt = 9.0

// Pairs a member with the source `offset + direction * member`.
data Numbering { offset: Int, direction: Int }

// By place, a member's source is whoever stands where the transform says. That finds a figure
// however it's numbered, but each source then has to be named.
type Pairing = by_number(Numbering) | by_place

const own_marks = Pairing.by_number(Numbering { offset: 0, direction: 1 })

// In a crowd, someone often stands in the right place by chance.
table min_hits(pairing: Pairing) -> Int {
  :by_number(_) => 3
  :by_place     => 6
}

data Guess { pairing: Pairing, is_mirrored: Bool, sums: Sums, hits: Int = 0 }

pub fn Search.likenesses(self) -> List<Likeness> {
  var found = Set<Likeness>()
  if @back > 0 { found.extend(@moved_groups(false) + @moved_groups(true)) }
  if @back <= recent_formations {
    found.extend(@borrowed_groups())
  } else {
    found.retain(likeness => likeness.pairs.size >= @target.points.size / 4)
  }

  found.keys()
}

// Finds groups whose members copy their own marks.
fn Search.moved_groups(self, is_mirrored: Bool) -> List<Likeness> {
  seeds = @target.seed_pairs
  seed_count = if @back <= recent_formations { seeds.size } else { min(seeds.size, quick_seeds) }
  var found = List<Likeness>()
  var largest_with: List<Int?> = List.filled(@target.points.size, none)
  for at in 0..seed_count {
    (a, b) = seeds[at * seeds.size / seed_count]
    if largest_with[a] is not none and largest_with[a] == largest_with[b] { continue }
    (first, second) = (Pair { member: a, source: a }, Pair { member: b, source: b })
    likeness = @follow(@guess(own_marks, is_mirrored, first, second) else continue)
    for pair in likeness.pairs {
      if largest_with[pair.member] is some(id) and found[id].pairs.size >= likeness.pairs.size {
        continue
      }

      largest_with[pair.member] = found.size
    }

    found.push(likeness)
  }

  found
}

// Finds groups whose members copy the marks of others.
fn Search.borrowed_groups(self) -> List<Likeness> {
  cast_size = @target.points.size
  var found = List<Likeness>()

  // The stride is odd, since odd and even numbers often make up the two sides of the stage.
  for anchor in 1..cast_size by cast_size.ceil_div(max_anchors) | 1 {
    for guess in @guesses_by_number(anchor) + @guesses_by_place(anchor) {
      found.push(@follow(guess))
    }
  }

  found
}

// Tries everyone as the anchor's source, with the sources' numbers running either way from there.
fn Search.guesses_by_number(self, anchor: Dancer) -> List<Guess> {
  var guesses = List<Guess>(), partners: List<Dancer> = [anchor - 1]
  partners.push_unique(@target.neighbors[anchor][0])
  for source in 0..@source.points.size {
    first = Pair { member: anchor, source }
    for direction in [1, -1] {
      numbering = Numbering { offset: source - direction * anchor, direction }
      for partner in partners {
        second = Pair {
          member: partner,
          source: @numbered_source(partner, numbering) else continue,
        }

        if @rigid_guess(:by_number(numbering), first, second) is some(guess) {
          guesses.push(guess)
          break
        }
      }
    }
  }

  strongest(guesses, guesses_per_anchor)
}

// Tries those whose surroundings are like the anchor's as its source.
fn Search.guesses_by_place(self, anchor: Dancer) -> List<Guess> {
  var guesses = List<Guess>()
  partner = @target.neighbors[anchor][0]
  for source in @source.lookalikes(@target, anchor, 2.0 * @slack)
      .first_items(lookalikes_per_anchor) {
    for beside in @source.neighbors[source].first_items(layout.surrounding_count) {
      (first, second) = (Pair { member: anchor, source }, Pair { member: partner, source: beside })
      if @rigid_guess(:by_place, first, second) is some(guess) { guesses.push(guess) }
    }
  }

  strongest(guesses, 1)
}

fn strongest(take guesses: List<Guess>, count: Size) -> List<Guess> {
  guesses.sort_by_int(guess => -guess.hits)
  guesses.truncate(count)
  guesses
}

// Returns the better of the plain and the mirrored guess, if the pairs are equally far apart.
fn Search.rigid_guess(self, pairing: Pairing, first: Pair, second: Pair) -> Guess? {
  before = @source.distance(first.source, second.source)
  if (@target.distance(first.member, second.member) - before).abs() > 2.0 * @slack { return none }
  var best: Guess? = none
  for is_mirrored in [false, true] {
    var guess = @guess(pairing, is_mirrored, first, second) else continue

    // In a block, many guesses suit the companions. The sample tells which of them go furthest.
    @try_on(edit guess, @target.sample)
    if guess.hits > (best?.hits else 0) { best = guess }
  }

  best
}

// Returns none unless some of the first member's companions bear the two pairs out.
fn Search.guess(self, pairing: Pairing, is_mirrored: Bool, first: Pair, second: Pair) -> Guess? {
  var guess = Guess { pairing, is_mirrored, sums: Sums(is_mirrored) }
  for pair in [first, second] {
    guess.sums.add(@source.points[pair.source], @target.points[pair.member])
  }

  @try_on(edit guess, @target.companions[first.member])
  if guess.hits >= min_hits(pairing) { guess } else { none }
}

// Counts the members that agree with a guess, and refines it by each one.
fn Search.try_on(self, edit guess: Guess, members: [Dancer]) {
  var fit = guess.sums.fit()
  limit = @slack * @slack
  for member in members {
    from = @source.points[@source_of(member, guess.pairing, fit) else continue]
    miss = fit.squared_miss(from, @target.points[member])
    if miss <= limit * max_doubt and miss <= limit * fit.doubt(from) {
      guess.sums.add(from, @target.points[member])
      guess.hits += 1
      fit = guess.sums.fit()
    }
  }
}

fn Search.source_of(self, member: Dancer, pairing: Pairing, fit: Fit) -> Dancer? {
  match pairing {
    :by_number(numbering) => @numbered_source(member, numbering)
    :by_place => {
      source = try @source.dancer_at(fit.source_for(@target.points[member]), 2.0 * @slack)
      if @back == 0 and source == member { none } else { source }
    }
  }
}

// Within one formation, a source has to come before its member, so that it's placed first.
fn Search.numbered_source(self, member: Dancer, numbering: Numbering) -> Dancer? {
  end = if @back == 0 { member } else { @source.points.size }
  source = numbering.offset + numbering.direction * member
  if 0 <= source < end { source } else { none }
}

// Returns everyone who agrees with a guess, once it has been refined by all of them.
fn Search.follow(self, first_guess: Guess) -> Likeness {
  var guess = first_guess
  cast = show.everyone(@target.points.size)
  @try_on(edit guess, cast)
  fit = guess.sums.fit()

  // The source will have been moved too, perhaps in the member's favor.
  reach = 2.0 * @slack
  var pairs = List<Pair>()
  for member in cast {
    source = @source_of(member, guess.pairing, fit) else continue
    if fit.squared_miss(@source.points[source], @target.points[member]) <= reach * reach {
      pairs.push(Pair { member, source })
    }
  }

  if guess.pairing is :by_place { @drop_reused(edit pairs) }
  Likeness { back: @back, is_mirrored: guess.is_mirrored, pairs }
}

// A roster can name a source only once. Within one formation a source mustn't be a member either,
// or two dancers could each wait for the other's mark.
fn Search.drop_reused(self, edit pairs: List<Pair>) {
  var is_used = List.filled(@source.points.size, false)
  pairs.retain(pair => {
    if is_used[pair.source] or (@back == 0 and is_used[pair.member]) { return false }
    is_used[pair.source] = true
    if @back == 0 { is_used[pair.member] = true }
    true
  })
}
