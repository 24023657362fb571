// The wording of what `encode` reports, and of the lists of numbers that `explain` gives too.
import ./changes
import ./show { Number, Show }
import ./typing

pub const no_change = "no marks changed"
pub const giving_up = "dancecode: the search gave up, so this code is a long one"

pub fn for_code(intended: Show, code: Str) -> Text {
  dancers = intended.dancers.size.with_noun("dancer")
  formations = intended.formations.size.with_noun("formation")
  "{dancers} in {formations}: {length_of(code)}"
}

pub fn for_revision(held: Show, revised: Show, revision: Str) -> Text {
  proved require show.is_valid(held), show.is_valid(revised)

  changed = changes.between(held, revised)
  dancers = Set.of(changed.map(change => change.dancer)).size.with_noun("dancer")
  "{changed.size.with_noun("mark")} changed for {dancers}: {length_of(revision)}"
}

fn length_of(text: Str) -> Text {
  "{text.size} characters, {typing.message_count(text.size).with_noun("text message")}"
}

// Returns a line such as "dancers dropped: 1 3-4", or none if nothing was dropped.
pub fn dropped(title: Str, sent: [Number], revised: [Number]) -> Text? {
  listed("{title} dropped", show.missing_from(revised, sent))
}

pub fn added(title: Str, sent: [Number], revised: [Number]) -> Text? {
  listed("{title} added", show.missing_from(sent, revised))
}

fn listed(heading: Str, numbers: [Number]) -> Text? {
  if numbers.is_empty() { none } else { "{heading}: {runs_of(numbers)}" }
}

// Returns the numbers in order, with runs shortened, as in "1-20 25 40-31".
pub fn runs_of(numbers: [Number]) -> Text {
  var runs = List<Text>(), start = 0
  for at, number in numbers {
    if numbers.get(at + 1) is some(next) and (next - number).abs() == 1 { continue }
    runs.push(if start == at { "{number}" } else { "{numbers[start]}-{number}" })
    start = at + 1
  }

  runs.join(" ")
}
