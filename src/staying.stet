// Dancers have learned the marks that were sent, so each stays unless it would break a rule.
import ./precise { are_spaced, is_near, keeps_formation }
import ./sheet { Row, Sheet }
import ./show { Mark, Rules, Show }

// Returns someone for whom this dancer can't be given this mark, while the others have theirs.
pub fn blocker(rules: Rules, meant: [Row], marks: [Mark], dancer: Size, mark: Mark) -> Size? {
  require marks.size == meant.size, dancer < meant.size
  claim (result is none) == is_clear(rules, meant, marks, dancer, mark)

  for other in 0..meant.size {
    if other != dancer and not are_spaced(rules, meant[dancer], mark, meant[other], marks[other]) {
      return other
    }
  }

  none
}

pub spec fn is_clear(rules: Rules, meant: [Row], marks: [Mark], dancer: Int, mark: Mark) -> Bool {
  require marks.size == meant.size, 0 <= dancer < meant.size

  every other in 0..meant.size {
    other == dancer or are_spaced(rules, meant[dancer], mark, meant[other], marks[other])
  }
}

// Whether the dancer was moved, though the sent mark could be put back, alone, among the others.
fn is_needless(rules: Rules, meant: [Row], marks: [Mark], dancer: Size, sent: Mark?) -> Bool {
  require marks.size == meant.size, dancer < meant.size
  claim result == could_stay(rules, meant, marks, dancer, sent)

  sent is some(mark)
    and mark != marks[dancer]
    and is_near(rules, meant[dancer], mark)
    and blocker(rules, meant, marks, dancer, mark) is none
}

pub spec fn could_stay(
  rules: Rules,
  meant: [Row],
  marks: [Mark],
  dancer: Int,
  sent: Mark?,
) -> Bool {
  require marks.size == meant.size, 0 <= dancer < meant.size

  sent is some(mark)
    and mark != marks[dancer]
    and is_near(rules, meant[dancer], mark)
    and is_clear(rules, meant, marks, dancer, mark)
}

// The marks keep the rules, and nobody's move was needless.
pub spec fn is_settled(rules: Rules, meant: [Row], sent: [Mark?], marks: [Mark]) -> Bool {
  sent.size == meant.size
    and keeps_formation(rules, meant, marks)
    and every dancer in 0..meant.size { not could_stay(rules, meant, marks, dancer, sent[dancer]) }
}

pub spec fn is_fair_revision(rules: Rules, written: Sheet, held: Show, given: Show) -> Bool {
  require sheet.is_arranged(written), show.is_valid(held)

  precise.keeps_show(rules, written, given) and every f in 0..written.rows.size {
    every d in 0..written.rows[f].size {
      not could_stay(
        rules,
        written.rows[f],
        given.marks[f],
        d,
        held.mark_of(given.formations[f], given.dancers[d]),
      )
    }
  }
}

pub fn accept(rules: Rules, written: Sheet, held: Show, given: Show) -> Bool {
  proved require sheet.is_arranged(written), show.is_valid(held)
  claim result == is_fair_revision(rules, written, held, given)

  if not precise.accept(rules, written, given) { return false }
  for f in 0..written.rows.size {
    for d in 0..written.rows[f].size {
      sent = held.mark_of(given.formations[f], given.dancers[d])
      if is_needless(rules, written.rows[f], given.marks[f], d, sent) { return false }
    }
  }

  true
}

// Puts sent marks back until no more will go. Each one that does may make room for another.
pub fn settle(rules: Rules, meant: [Row], sent: [Mark?], take marks: List<Mark>) -> List<Mark> {
  require sent.size == meant.size, marks.size == meant.size
  claim result.size == meant.size
  claim if keeps_formation(rules, meant, old marks) { is_settled(rules, meant, sent, result) }

  loop {
    var is_done = true
    for dancer in 0..meant.size {
      if sent[dancer] is some(mark) and is_needless(rules, meant, marks, dancer, mark) {
        marks[dancer] = mark
        is_done = false
      }
    }

    if is_done { return marks }
  }
}

// Revises the show with no search: whoever has to move gets the nearest millimetre.
pub fn revise_exactly(rules: Rules, written: Sheet, held: Show) -> Show {
  proved require sheet.is_arranged(written), show.is_valid(held)
  claim show.is_valid(result) and is_fair_revision(rules, written, held, result)

  Show { dancers, formations, .. } = written.routine
  var marks = List<List<Mark>>()
  for f, meant in written.rows {
    sent = held.marks_for(formations[f], dancers)
    marks.push(settle(rules, meant, sent, plain_start(rules, meant, sent)))
  }

  Show { dancers, formations, marks }
}

// Moves only those who are out of tolerance, or if that leaves a pair too close, everyone.
fn plain_start(rules: Rules, meant: [Row], sent: [Mark?]) -> List<Mark> {
  require sent.size == meant.size
  claim keeps_formation(rules, meant, result)

  hopeful = List.filled_by(
    meant.size,
    dancer => if_near(rules, meant[dancer], sent[dancer]) else meant[dancer].mark,
  )
  if precise.accept_formation(rules, meant, hopeful) { hopeful } else { meant.map(row => row.mark) }
}

pub fn if_near(rules: Rules, meant: Row, sent: Mark?) -> Mark? {
  if is_near(rules, meant, try sent) { sent } else { none }
}
