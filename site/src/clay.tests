import ./scenes { drawn }

test "water goes round a corner of clay, but not over a thin wall or between two corners" {
  hill = drawn(["..#.", ".#..", "...."])
  ((x, y), (to_x, to_y), is_clear) = each(
    ((0, 1), (1, 0), true),
    ((0, 0), (3, 2), true),
    ((0, 1), (2, 1), false),
    ((1, 0), (1, 2), false),
    ((1, 0), (2, 1), false),
    ((1, 0), (1, 1), false),
  )
  expect is_way_clear(hill, Spot { x, y }, Spot { x: to_x, y: to_y }) == is_clear
  expect is_way_clear(hill, Spot { x: to_x, y: to_y }, Spot { x, y }) == is_clear
}

test "the way out of clay is the shorter one" {
  hill = drawn(["....", "###.", "###.", "###."])
  expect way_out(hill, Spot { x: 0, y: 2 }) == Spot { x: 0, y: 1 }
  expect way_out(hill, Spot { x: 1, y: 3 }) == Spot { x: 2, y: 3 }
}
