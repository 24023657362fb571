// Dancers have learned the marks that were sent, so each stays unless it would break a rule.
part lemmas/staying

import ./precise {
  are_spaced, is_near, keeps_precise_formation, keeps_precise_pair, keeps_precise_tolerance,
}
import ./sheet { Row, Sheet }
import ./show { Mark, Rules, Show }

// Returns someone for whom this dancer can't be given this mark, while the others have theirs.
pub fn blocker(rules: Rules, meant: [Row], marks: [Mark], dancer: Size, mark: Mark) -> Size? {
  require marks.size == meant.size, dancer < meant.size
  claim (result is none) == is_clear(rules, meant, marks, dancer, mark)

  for other in 0..meant.size {
    if other != dancer and not are_spaced(rules, meant[dancer], mark, meant[other], marks[other]) {
      return other
    }
  }

  none
}

pub spec fn is_clear(rules: Rules, meant: [Row], marks: [Mark], dancer: Int, mark: Mark) -> Bool {
  require marks.size == meant.size, 0 <= dancer < meant.size

  every other in 0..meant.size {
    other == dancer or keeps_precise_pair(rules, meant[dancer], mark, meant[other], marks[other])
  }
}

// Whether the dancer was moved, though the sent mark could be put back, alone, among the others.
fn is_needless(rules: Rules, meant: [Row], marks: [Mark], dancer: Size, sent: Mark?) -> Bool {
  require marks.size == meant.size, dancer < meant.size
  claim result == could_stay(rules, meant, marks, dancer, sent)

  sent is some(mark)
    and mark != marks[dancer]
    and is_near(rules, meant[dancer], mark)
    and blocker(rules, meant, marks, dancer, mark) is none
}

pub spec fn could_stay(
  rules: Rules,
  meant: [Row],
  marks: [Mark],
  dancer: Int,
  sent: Mark?,
) -> Bool {
  require marks.size == meant.size, 0 <= dancer < meant.size

  sent is some(mark)
    and mark != marks[dancer]
    and keeps_precise_tolerance(rules, meant[dancer], mark)
    and is_clear(rules, meant, marks, dancer, mark)
}

// The marks keep the rules, and nobody's move was needless.
pub spec fn is_settled(rules: Rules, meant: [Row], sent: [Mark?], marks: [Mark]) -> Bool {
  sent.size == meant.size
    and keeps_precise_formation(rules, meant, marks)
    and every dancer in 0..meant.size { not could_stay(rules, meant, marks, dancer, sent[dancer]) }
}

pub spec fn is_fair_revision(rules: Rules, written: Sheet, held: Show, given: Show) -> Bool {
  require sheet.is_arranged(written)

  precise.keeps_precise_show(rules, written, given) and every f in 0..written.rows.size {
    is_settled(rules, written.rows[f], sent_for(written, held, f), given.marks[f])
  }
}

// The marks that the sheet's dancers hold for its formation `f`.
pub spec fn sent_for(written: Sheet, held: Show, f: Int) -> [Mark?] {
  require 0 <= f < written.routine.formations.size

  written.routine.dancers.map(dancer => show.mark_in(held, written.routine.formations[f], dancer))
}

pub fn accept(rules: Rules, written: Sheet, held: Show, given: Show) -> Bool {
  proved require sheet.is_arranged(written), show.is_valid(held)
  claim result == is_fair_revision(rules, written, held, given)

  if not precise.accept(rules, written, given) { return false }
  for f, meant in written.rows {
    sent = held.marks_for(given.formations[f], given.dancers)
    for dancer in 0..meant.size {
      invariant every tried in 0..dancer {
        not could_stay(rules, meant, given.marks[f], tried, sent[tried])
      }

      if is_needless(rules, meant, given.marks[f], dancer, sent[dancer]) { return false }
    }
  }

  true
}

// Puts sent marks back until no more will go. Each one that does may make room for another.
pub fn settle(rules: Rules, meant: [Row], sent: [Mark?], take marks: List<Mark>) -> List<Mark> {
  require sent.size == meant.size, marks.size == meant.size
  claim never panics
  claim terminates
  claim result.size == meant.size
  claim if keeps_precise_formation(rules, meant, old marks) {
    is_settled(rules, meant, sent, result)
  }

  loop {
    decreases moved_count(sent, marks)

    spec moved = moved_count(sent, marks)
    var is_done = true
    for dancer in 0..meant.size {
      invariant moved_count(sent, marks) <= moved - Int(not is_done)
      invariant if is_done {
        every tried in 0..dancer { not could_stay(rules, meant, marks, tried, sent[tried]) }
      }

      if sent[dancer] is some(mark) and is_needless(rules, meant, marks, dancer, mark) {
        proof putting_a_mark_back(rules, meant, marks, dancer, mark)
        proof one_fewer_has_moved(sent, marks, dancer, mark)
        marks[dancer] = mark
        is_done = false
      }
    }

    if is_done { return marks }
  }
}

// Revises the show with no search: whoever has to move gets the nearest millimetre.
pub fn revise_exactly(rules: Rules, written: Sheet, held: Show) -> Show {
  proved require sheet.is_arranged(written), show.is_valid(held)
  claim never panics
  claim terminates
  claim show.is_valid(result) and is_fair_revision(rules, written, held, result)

  Show { dancers, formations, .. } = written.routine
  var marks = List<List<Mark>>()
  for f, meant in written.rows {
    sent = held.marks_for(formations[f], dancers)
    marks.push(settle(rules, meant, sent, plain_start(rules, meant, sent)))
  }

  Show { dancers, formations, marks }
}

// Moves only those who are out of tolerance, or if that leaves a pair too close, everyone.
fn plain_start(rules: Rules, meant: [Row], sent: [Mark?]) -> List<Mark> {
  require sent.size == meant.size
  claim never panics
  claim keeps_precise_formation(rules, meant, result)

  var hopeful = List<Mark>()
  for dancer, row in meant {
    hopeful.push(if_near(rules, row, sent[dancer]) else row.mark)
  }

  if precise.accept_formation(rules, meant, hopeful) { return hopeful }
  nearest = meant.map(row => row.mark)
  proof precise.the_nearest_marks_will_do(rules, meant, nearest)
  nearest
}

pub fn if_near(rules: Rules, meant: Row, sent: Mark?) -> Mark? {
  if is_near(rules, meant, try sent) { sent } else { none }
}
