import ./fixtures { at, column }

test "a flood stops at a gap of one cell" {
  open = flags(column(0, 3) + column(5, 8))
  expect spread(open, flags([at(1)])) == flags(column(0, 3))
}

test "a source that's closed floods nothing" {
  expect spread(flags(column(0, 3)), flags([at(4)])) == flags([])
}

expect islands(column(0, 3) + [at(5)] + column(7, 8)) == [column(0, 3), [at(5)], column(7, 8)]
expect islands([]).is_empty()
