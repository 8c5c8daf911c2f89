test "the chosen lanes come first, in order" (chosen: u16) {
  row = [10, 11, 12, 13, 14, 15, 16, 17, 18, 19, 20, 21, 22, 23, 24, 25]
  expected = row.filter(item => (chosen >> (item - 10)) & 1 == 1)
  expect in_order(row, order(chosen)).first_items(expected.size) == expected[..]
}
