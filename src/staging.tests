// Helpers that stage formations and judge their codes.
import random
import ./coder
import ./composer
import ./reviser
import ./rounded { Allowance }
import ./sheet
import ./show { Mark, Rules, Show }

pub const usual = Rules { tolerance: 100, spacing: 500 }

pub fn with_named(dancers: [show.Number], rules: Rules = usual) -> Rules {
  Rules { ..rules, named: Set.of(dancers) }
}

// For a sheet that's in whole millimetres.
pub fn allowance_for(rules: Rules) -> Allowance { Allowance { rules, is_rounded: false } }

pub fn show_of(take marks: List<List<Mark>>) -> Show {
  Show {
    dancers: List.filled_by(marks[0].size, at => at + 1),
    formations: List.filled_by(marks.size, at => at + 1),
    marks,
  }
}

pub fn sheet_of(take marks: List<List<Mark>>) -> sheet.Sheet {
  sheet.parse(sheet.format(show_of(marks)))
}

// Returns marks with no pattern, up to `reach` from the origin each way.
pub fn crowd(count: Size, reach: Int, seed: Int = 1) -> List<Mark> {
  var rng = random.new(seed)
  List.filled_by(count, _ => Mark { x: rng.between(-reach, reach), y: rng.between(-reach, reach) })
}

pub fn mark_at(x: F64, y: F64) -> Mark {
  Mark {
    x: x.round().to_int() else panic("x is finite"),
    y: y.round().to_int() else panic("y is finite"),
  }
}

pub fn row(count: Size, first: (Int, Int), step: (Int, Int)) -> List<Mark> {
  List.filled_by(count, at => Mark { x: first.0 + at * step.0, y: first.1 + at * step.1 })
}

// Returns a block's rows, one after another. `step` is the gap along a row and between the rows.
pub fn block(width: Size, depth: Size, first: (Int, Int), step: (Int, Int)) -> List<Mark> {
  List.filled_by(depth, at => row(width, (first.0, first.1 + at * step.1), (step.0, 0))).join([])
}

// Returns an arc about the origin. The angles are in degrees.
pub fn arc(count: Size, radius: F64, start: F64, step: F64) -> List<Mark> {
  List.filled_by(count, at => {
    angle = (start + F64(at) * step).to_radians()
    mark_at(radius * angle.cos(), radius * angle.sin())
  })
}

// Moves each mark a little, as if it were placed by hand.
pub fn jittered(marks: [Mark], reach: Int = 30, seed: Int = 2) -> List<Mark> {
  errors = crowd(marks.size, reach, seed)
  List.filled_by(marks.size, at => Mark {
    x: marks[at].x + errors[at].x,
    y: marks[at].y + errors[at].y,
  })
}

pub fn moved(marks: [Mark], x: Int, y: Int) -> List<Mark> {
  marks.map(mark => Mark { x: mark.x + x, y: mark.y + y })
}

pub fn mirrored(marks: [Mark]) -> List<Mark> { marks.map(mark => Mark { ..mark, x: -mark.x }) }

pub fn turned(marks: [Mark], degrees: F64, scale: F64 = 1.0) -> List<Mark> {
  (cos, sin) = (scale * degrees.to_radians().cos(), scale * degrees.to_radians().sin())
  marks.map(
    mark => mark_at(F64(mark.x) * cos - F64(mark.y) * sin, F64(mark.x) * sin + F64(mark.y) * cos)
  )
}

pub fn shuffled(take marks: List<Mark>, seed: Int = 3) -> List<Mark> {
  var rng = random.new(seed)
  rng.shuffle(edit marks)
  marks
}

fn distance(a: Mark, b: Mark) -> F64 { (F64(a.x - b.x).powi(2) + F64(a.y - b.y).powi(2)).sqrt() }

// Encodes the formations, and judges the code by the spec's words as well as by the coder's check.
// It has to be the search's own code, or the exact one would hide the search's bugs.
pub fn checked_code(
  formations: List<List<Mark>>,
  rules: Rules = usual,
  is_rounded: Bool = false,
) -> Text {
  (intended, allowance) = (show_of(formations), Allowance { rules, is_rounded })
  code = composer.propose(intended, allowance)
  expect coder.encode(intended, allowance, code) == coder.Encoding { code, gave_up: false }
  expect_rules_kept(formations, coder.decode(code), rules)
  code
}

fn expect_rules_kept(formations: List<List<Mark>>, given: Show, rules: Rules) {
  intended = show_of(formations)
  expect given.dancers == intended.dancers and given.formations == intended.formations
  expect given.marks.map(marks => marks.size) == formations.map(marks => marks.size)
  for f, before in formations {
    after = given.marks[f]
    for a in 0..before.size {
      expect distance(before[a], after[a]) <= tolerance_at(a, rules)
      for b in 0..a {
        expect are_spaced((before[a], before[b]), (after[a], after[b]), rules)
      }
    }
  }
}

// The dancers here are numbered from 1.
fn tolerance_at(position: Size, rules: Rules) -> F64 {
  if rules.named.has(position + 1) { 0.0 } else { F64(rules.tolerance) }
}

fn are_spaced(meant: (Mark, Mark), given: (Mark, Mark), rules: Rules) -> Bool {
  (before, after) = (distance(meant.0, meant.1), distance(given.0, given.1))
  after >= F64(rules.spacing) or (before < F64(rules.spacing) and after >= before - 10.0)
}

// The same for a revision of the sent marks, which also has to leave them wherever it can.
pub fn checked_revision(
  sent: List<List<Mark>>,
  formations: List<List<Mark>>,
  rules: Rules = usual,
) -> Text {
  (held, written) = (show_of(sent), sheet_of(formations))
  code = reviser.propose(written, rules, held)
  expect coder.encode_revision(written, rules, held, code)
    == coder.Encoding { code, gave_up: false }
  given = coder.decode_revision(held, code)
  expect_rules_kept(formations, given, rules)
  for f, meant in formations {
    for a, mark in given.marks[f] {
      learned = sent.get(f)?.get(a) else continue
      if mark == learned or distance(meant[a], learned) > tolerance_at(a, rules) { continue }
      expect show.everyone(meant.size).any(b => {
        b != a and not are_spaced((meant[a], meant[b]), (learned, given.marks[f][b]), rules)
      })
    }
  }

  code
}

// Returns the texts that `decode` accepts, of all that have one character left out or added.
pub fn accepted_slips(code: Str) -> List<Text> {
  var typed = List<Text>()
  for at in 0..=code.size {
    if at < code.size { typed.push(code[..at] + code[at + 1..]) }
    for added in "0123456789ABCDEFGHIJKLMNOPQRSTUVWXYZ".char_list() {
      typed.push("{code[..at]}{added}{code[at..]}")
    }
  }

  typed.filter(text => is_accepted(text))
}

fn is_accepted(text: Str) -> Bool {
  _ = coder.decode(text) catch _ { return false }
  true
}

// Returns the kinds and sizes of the last formation's groups, in alphabetical order.
pub fn chosen(formations: List<List<Mark>>, rules: Rules = usual) -> List<Text> {
  planned = coder.read_plan(checked_code(formations, rules))
  planned.groups[formations.size - 1]
    .map(group => "{group.shape.title()} {group.members.size}")
    .sorted()
}
