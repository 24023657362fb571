import ./show { Mark }
import ./staging { arc, crowd, jittered, row, shuffled }

// Whether some chain is exactly this figure, from one end or the other.
fn finds(figure: [Mark], marks: [Mark]) -> Bool {
  find_chains(Layout(marks), 100.0).any(chain => {
    found = chain.map(dancer => marks[dancer])
    found == figure or found.reversed() == figure
  })
}

test "a row or an arc in number order is found through a crowd" {
  figure = jittered(each(row(8, (-7000, 0), (2000, 500)), arc(9, 6000.0, 200.0, -30.0)))
  expect finds(figure, crowd(80, 8000) + figure + crowd(80, 8000, seed: 9))
}

test "a row or an arc is found however it's numbered" {
  figure = jittered(each(row(20, (-7000, 5000), (700, 100)), arc(20, 9000.0, 150.0, 5.0)))
  expect finds(figure, shuffled(figure + crowd(40, 4000)))
}

test "a line whose gaps widen is found whole" {
  figure = List.filled_by(12, at => Mark { x: 600 * at + 40 * at * at, y: 0 })
  expect finds(figure, figure) and finds(figure, shuffled(figure))
}

test "a solo, or a heap on one mark, has no chains" {
  expect find_chains(Layout(row(each(1, 30), (5, 5), (0, 0))), 100.0).is_empty()
}
