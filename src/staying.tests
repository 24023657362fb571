import ./staging { moved, row, sheet_of, show_of, usual }

// Returns where everyone stands along the x axis, after an exact revision of one formation.
fn revised_xs(sent: List<Mark>, meant: List<Mark>) -> List<Int> {
  (held, written) = (show_of([sent]), sheet_of([meant]))
  given = revise_exactly(usual, written, held)
  expect accept(usual, written, held, given)
  given.marks[0].map(mark => mark.x)
}

fn along_x(xs: [show.Coordinate]) -> List<Mark> { xs.map(x => Mark { x, y: 0 }) }

test "a sent mark stays for as long as it's within tolerance" {
  expect revised_xs(along_x([0, 1000, 2000]), along_x([100, 1101, 1950])) == [0, 1101, 2000]
}

test "a dancer who has to move pushes only those who are in the way" {
  expect revised_xs(along_x([0, 500, 1000, 1600]), along_x([-10, 620, 1090, 1650]))
    == [0, 620, 1090, 1600]
}

test "a mark that's put back makes room for the next, whichever way they're numbered" {
  (sent, meant) = (row(5, (0, 0), (each(500, -500), 0)), along_x([9000, 9080]))
  given = revised_xs(sent + along_x([9040, 9040]), moved(sent, 50, 0) + meant)
  expect given[..5] == sent.map(mark => Int(mark.x))
}

test "an exact revision corrects a named dancer, and leaves the rest" {
  (held, written) = (show_of([along_x([0, 1000])]), sheet_of([along_x([50, 1050])]))
  expect revise_exactly(staging.with_named([2]), written, held).marks == [along_x([0, 1050])]
}

test "a needless move isn't accepted, though it keeps the other rules" {
  (held, written) = (show_of([along_x([0, 1000])]), sheet_of([along_x([50, 2000])]))
  expect accept(usual, written, held, show_of([along_x([0, 2000])]))
  expect not accept(usual, written, held, written.routine)
}
