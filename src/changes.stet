// The marks that differ between two shows.
import ./sheet { metres }
import ./show { Mark, Number, Show }

// A dropped mark has no `mark`, and an added one has no `was`.
pub data Change { formation: Number, dancer: Number, mark: Mark?, was: Mark? }

pub fn between(before: Show, after: Show) -> List<Change> {
  proved require show.is_valid(before), show.is_valid(after)
  claim never panics
  claim are_all_between(result, before, after)

  dancers = show.in_order(before.dancers + after.dancers)
  var found = List<Change>()
  for formation in show.in_order(before.formations + after.formations) {
    for dancer in dancers {
      (mark, was) = (after.mark_of(formation, dancer), before.mark_of(formation, dancer))
      if mark != was { found.push(Change { formation, dancer, mark, was }) }
    }
  }

  found
}

// Every mark that differs is listed once, in dancing order, and nothing else is.
pub spec fn are_all_between(listed: [Change], before: Show, after: Show) -> Bool {
  require show.is_valid(before), show.is_valid(after)

  is_in_dancing_order(listed)
    and every change in listed { is_true(change, before, after) }
    and every formation: Number {
      every dancer: Number { is_same_or_listed(formation, dancer, listed, before, after) }
    }
}

spec fn is_in_dancing_order(listed: [Change]) -> Bool {
  every later in 0..listed.size {
    every earlier in 0..later {
      comes_before(listed[earlier], listed[later].formation, listed[later].dancer)
    }
  }
}

spec fn comes_before(change: Change, formation: Int, dancer: Int) -> Bool {
  change.formation < formation or (change.formation == formation and change.dancer < dancer)
}

spec fn is_true(change: Change, before: Show, after: Show) -> Bool {
  require show.is_valid(before), show.is_valid(after)

  change.mark != change.was
    and change.mark == after.mark_of(change.formation, change.dancer)
    and change.was == before.mark_of(change.formation, change.dancer)
}

spec fn is_same_or_listed(
  formation: Number,
  dancer: Number,
  listed: [Change],
  before: Show,
  after: Show,
) -> Bool {
  require show.is_valid(before), show.is_valid(after)

  before.mark_of(formation, dancer) == after.mark_of(formation, dancer)
    or any change in listed { change.formation == formation and change.dancer == dancer }
}

// Returns a sheet of everyone's changes, or of one dancer's.
pub fn format(listed: [Change], only: Number?) -> Text {
  claim never panics
  claim result == listing(listed, only)

  var text = "formation,dancer,x,y,was_x,was_y\n"
  for at, change in listed {
    invariant text == listing(listed[..at], only)

    if only is some(wanted) and change.dancer != wanted { continue }
    text.add("{change.formation},{change.dancer},{cells(change.mark)},{cells(change.was)}\n")
  }

  text
}

fn cells(given: Mark?) -> Text {
  claim result == cells_for(given)

  if given is some(mark) { "{metres(mark.x)},{metres(mark.y)}" } else { "," }
}

pub spec fn listing(listed: [Change], only: Number?) -> [u8] {
  "formation,dancer,x,y,was_x,was_y\n".bytes
    + listed
      .filter(change => only is none or only == change.dancer)
      .flat_map(change => line_for(change))
}

spec fn line_for(change: Change) -> [u8] {
  "{change.formation},{change.dancer},".bytes
    + cells_for(change.mark)
    + ",".bytes
    + cells_for(change.was)
    + "\n".bytes
}

spec fn cells_for(given: Mark?) -> [u8] {
  mark = given else return ",".bytes
  sheet.in_metres(mark.x) + ",".bytes + sheet.in_metres(mark.y)
}
