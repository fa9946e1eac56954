test "the modes follow the standard compatibility matrix" {
  // Rows and columns are in the order IS, IX, S, X.
  rows = Mode.all.map(a => Mode.all.map(b => are_compatible(a, b)))
  expect rows[0] == [true, true, true, false]
  expect rows[1] == [true, true, false, false]
  expect rows[2] == [true, false, true, false]
  expect rows[3] == [false, false, false, false]
}
