// The tolerance and the spacing, from a sheet to what `decode` prints.
import random
import server/scenarios
import ./commands { Spot, decoded_spots, encode_rows, round_trip }
import ./main { with_tool }
import ./staging { crowd, row }

test "a pair that has its spacing by less than a millimetre keeps it" with scenarios {
  with_tool(() => {
    // They're 500.07 apart, but their nearest whole millimetres are only 499.92 apart.
    given = round_trip("1,1,-0.04,-0.04\n1,2,0.3134,0.3138\n")
    expect not given[0].crowds(given[1])
  })
}

test "a row isn't moved even a fraction of a millimetre past the tolerance" with scenarios {
  with_tool(() => {
    given = round_trip(List.filled_by(5, at => "1,{at},{at},0.1004\n").join(""))
    expect given.size == 5 and given.all(spot => 0 < spot.y <= 200_000)
  })
}

test "a pair that's just under the spacing isn't pushed together" with scenarios {
  with_tool(() => {
    // The first two are 499.93 apart.
    given = round_trip("1,1,0,0\n1,2,0.483,0.129\n1,3,0.966,0.259\n")
    expect given[0].gap(given[1]) >= 489_930.0
    expect not given[1].crowds(given[2])
  })
}

test "partners aren't sent to the same mark" with scenarios {
  with_tool(() => {
    given = round_trip("1,1,1.04,2\n1,2,0.96,2\n")
    expect given[0].gap(given[1]) >= 70_000.0
  })
}

// Returns marks that are all within a millimetre of breaking a rule: a straight or bent chain whose
// neighbors are about the spacing apart, and a row that's about the tolerance from a round number.
fn borderline_spots(tolerance: Int, seed: Int) -> List<Spot> {
  var rng = random.new(seed), spots: List<Spot> = [Spot { x: rng.below(999_999), y: 3_000_000 }]
  (heading, bend) = (rng.float() * 6.0, F64(rng.below(3)) * 0.3)
  for at in 0..5 {
    (step, angle) = (F64(rng.between(499_500, 501_000)), heading + F64(at) * bend)
    offset = staging.mark_at(step * angle.cos(), step * angle.sin())
    spots.push(Spot { x: spots[at].x + offset.x, y: spots[at].y + offset.y })
  }

  spots + List.filled_by(5, at => Spot { x: at * 1_000_000, y: tolerance + rng.between(-499, 499) })
}

test "the rules hold for the marks as they're written, however many decimals they have" (
  seed: Int,
  millimetres: u8,
) with scenarios {
  tolerance = Int(millimetres) * 1000
  meant = borderline_spots(tolerance, seed)
  rows = List.filled_by(meant.size, at => "1,{at},{meant[at].x}e-6,{meant[at].y}e-6\n").join("")
  with_tool(() => {
    given = round_trip(rows, "--tolerance {millimetres}e-3")
    expect given.size == meant.size
    for a, spot in given {
      if tolerance == 0 {
        expect spot.is_rounding_of(meant[a])
      } else {
        expect spot.squared_gap(meant[a]) <= tolerance * tolerance
      }

      for b in 0..a {
        if spot.crowds(given[b]) and not meant[a].crowds(meant[b]) {
          expect spot.is_rounding_of(meant[a]) and given[b].is_rounding_of(meant[b])
        }
      }
    }
  })
}

// Returns a row or an arc, a partner for each of its dancers, and a huddle. Any of them may be too
// close for the spacing.
fn close_spots(seed: Int) -> List<Spot> {
  var rng = random.new(seed)
  (step, hold) = (rng.between(0, 700_000), rng.between(0, 520_000))
  figure = if rng.below(2) == 0 {
    staging.turned(row(4, (0, 0), (step / 4, 0)), rng.float() * 360.0)
  } else {
    staging.arc(4, F64(step / 2), rng.float() * 360.0, 30.0)
  }

  // A Mark can't reach as far as these do in micrometres, so the figure is drawn at a quarter size.
  spots = figure.map(mark => Spot { x: 4 * mark.x + 1_234_567, y: 4 * mark.y })
  spots
    + spots.map(spot => Spot { x: spot.x + hold, y: spot.y + hold / 3 })
    + crowd(4, 200_000, seed).map(mark => Spot { x: mark.x, y: mark.y })
}

test "no pair that's under the spacing gets more than 0.01 m closer" (
  seed: Int,
  tolerance: u8,
  is_whole: Bool,
) with scenarios {
  unit = if is_whole { 1000 } else { 1 }
  first = close_spots(seed).map(spot => Spot { x: spot.x / unit * unit, y: spot.y / unit * unit })

  // The second formation is nearly a copy, but has everyone a little further apart.
  second = first.map(spot => Spot { x: spot.y + spot.y / 40 / unit * unit, y: spot.x })
  meant = first + second
  rows = List.filled_by(meant.size, at => "{at / 12},{at % 12},{meant[at].x}e-6,{meant[at].y}e-6\n")
  with_tool(() => {
    encoded = encode_rows(rows.join(""), "--tolerance {tolerance}e-3")
    expect not encoded.stderr.contains("gave up")
    given = decoded_spots(encoded.stdout)
    expect given.size == meant.size
    for a in 0..meant.size {
      for b in a - a % 12..a {
        if meant[a].crowds(meant[b]) {
          expect given[a].gap(given[b]) >= meant[a].gap(meant[b]) - 10_000.0
        }
      }
    }
  })
}
