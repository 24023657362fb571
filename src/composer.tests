import ./staging { allowance_for, crowd, show_of, usual }

test "every wording of a plan reads back as that plan" (seed: Int, wording: format.Wording) {
  planned = find_plan(show_of([crowd(9, 5000, seed), crowd(9, 5000)]), allowance_for(usual)).planned
  expect format.read(format.write(planned, wording)) == planned
}
