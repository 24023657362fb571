// Says which of a list's items a revision touches. That's often none, one or nearly all of them,
// which a roster can't say, or says dearly. An empty list takes no bits.
//
//   nobody    nothing more
//   one       its position
//   these     a roster of those that are chosen
//   all_but   a roster of those that aren't
import ./bits { Reader, Sink, put_below }
import ./roster
import ./show { Dancer, max_dancers }

type Style = nobody | one | these | all_but

pub fn put<S: Sink>(edit out: S, is_chosen: [Bool]) {
  pool = is_chosen.size
  if pool == 0 { return }
  chosen = show.everyone(pool).filter(at => is_chosen[at])
  others = show.everyone(pool).filter(at => not is_chosen[at])
  style = shortest_style(chosen, others)
  put_below(edit out, Int(style), Style.all.size)
  match style {
    :nobody => {}
    :one => put_below(edit out, chosen[0], pool)
    :these => roster.put(edit out, chosen, pool)
    :all_but => roster.put(edit out, others, pool)
  }
}

fn shortest_style(chosen: [Dancer], others: [Dancer]) -> Style {
  if chosen.is_empty() { return :nobody }
  if chosen.size == 1 { return :one }
  pool = chosen.size + others.size
  if others.is_empty() or price(chosen, pool) <= price(others, pool) { :these } else { :all_but }
}

fn price(picks: [Dancer], pool: roster.Pool) -> Int {
  bits.count((edit counter) => roster.put(edit counter, picks, pool))
}

pub fn read(edit input: Reader, pool: Size) -> List<Bool> {
  require pool <= max_dancers
  claim if succeeds { result.size == pool }

  if pool == 0 { return [] }
  style = Style.all[input.below(Style.all.size)]
  var is_chosen = List.filled(pool, style is :all_but)
  match style {
    :nobody => {}
    :one => is_chosen[input.below(pool)] = true
    :these | :all_but => for pick in roster.read(edit input, pool) {
      is_chosen[pick] = style is :these
    }
  }

  is_chosen
}
