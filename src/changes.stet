// The marks that differ between two shows.
import ./sheet { metres }
import ./show { Mark, Number, Show, mark_in }

// A dropped mark has no `mark`, and an added one has no `was`.
pub data Change { formation: Number, dancer: Number, mark: Mark?, was: Mark? }

pub fn between(before: Show, after: Show) -> List<Change> {
  proved require show.is_valid(before), show.is_valid(after)
  claim never panics
  claim are_all_between(result, before, after)

  dancers = show.in_order(before.dancers + after.dancers)
  formations = show.in_order(before.formations + after.formations)
  var found = List<Change>()
  for f, formation in formations {
    invariant is_in_dancing_order(found)
      and every change in found { is_true(change, before, after) }

    // No change in an earlier formation has been missed.
    invariant every i in 0..f {
      every j in 0..dancers.size {
        is_same_or_listed(formations[i], dancers[j], found, before, after)
      }
    }

    for d, dancer in dancers {
      invariant every change in found {
        change.formation < formation
          or (change.formation == formation and d > 0 and change.dancer <= dancers[d - 1])
      }

      invariant every i in 0..f {
        every j in 0..dancers.size {
          is_same_or_listed(formations[i], dancers[j], found, before, after)
        }
      }

      invariant every j in 0..d {
        is_same_or_listed(formation, dancers[j], found, before, after)
      }

      (mark, was) = (after.mark_of(formation, dancer), before.mark_of(formation, dancer))
      if mark != was { found.push(Change { formation, dancer, mark, was }) }
    }
  }

  prove every formation: Number {
    every dancer: Number { is_same_or_listed(formation, dancer, found, before, after) }
  } by {
    show.marks_need_both_numbers(before, formation, dancer)
    show.marks_need_both_numbers(after, formation, dancer)
  }

  found
}

// Every mark that differs is listed once, in dancing order, and nothing else is.
pub spec fn are_all_between(listed: [Change], before: Show, after: Show) -> Bool {
  is_in_dancing_order(listed)
    and every change in listed { is_true(change, before, after) }
    and every formation: Number {
      every dancer: Number { is_same_or_listed(formation, dancer, listed, before, after) }
    }
}

spec fn is_in_dancing_order(listed: [Change]) -> Bool {
  every later in 0..listed.size {
    every earlier in 0..later {
      comes_before(listed[earlier], listed[later].formation, listed[later].dancer)
    }
  }
}

spec fn comes_before(change: Change, formation: Int, dancer: Int) -> Bool {
  change.formation < formation or (change.formation == formation and change.dancer < dancer)
}

spec fn is_true(change: Change, before: Show, after: Show) -> Bool {
  change.mark != change.was
    and change.mark == mark_in(after, change.formation, change.dancer)
    and change.was == mark_in(before, change.formation, change.dancer)
}

spec fn is_same_or_listed(
  formation: Number,
  dancer: Number,
  listed: [Change],
  before: Show,
  after: Show,
) -> Bool {
  mark_in(before, formation, dancer) == mark_in(after, formation, dancer)
    or any change in listed { change.formation == formation and change.dancer == dancer }
}

// Returns a sheet of everyone's changes, or of one dancer's.
pub fn format(listed: [Change], only: Number?) -> Text {
  claim never panics
  claim result == listing(listed, only)

  var text = "formation,dancer,x,y,was_x,was_y\n"
  for at, change in listed {
    invariant text == listing(listed[..at], only)

    if only is some(wanted) and change.dancer != wanted { continue }
    text.add("{change.formation},{change.dancer},{cells(change.mark)},{cells(change.was)}\n")
  }

  text
}

fn cells(given: Mark?) -> Text {
  claim result == cells_for(given)

  if given is some(mark) { "{metres(mark.x)},{metres(mark.y)}" } else { "," }
}

pub spec fn listing(listed: [Change], only: Number?) -> [u8] {
  "formation,dancer,x,y,was_x,was_y\n".bytes
    + listed
      .filter(change => only is none or only == change.dancer)
      .flat_map(change => line_for(change))
}

spec fn line_for(change: Change) -> [u8] {
  "{change.formation},{change.dancer},".bytes
    + cells_for(change.mark)
    + ",".bytes
    + cells_for(change.was)
    + "\n".bytes
}

spec fn cells_for(given: Mark?) -> [u8] {
  mark = given else return ",".bytes
  sheet.in_metres(mark.x) + ",".bytes + sheet.in_metres(mark.y)
}
