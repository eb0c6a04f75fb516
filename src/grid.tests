test "a corner only makes a neighbor if the project says so" {
  square = Square { east: 0, north: 5 }
  corner = Square { east: -1, north: 6 }
  expect square.neighbors(:edges).map(other => other.label()).join(" ")
    == "(0,4) (-1,5) (1,5) (0,6)"
  expect square.neighbors(:edges_and_corners).size == 8
  expect square.neighbors(:edges_and_corners).has(corner)
}

test "a square is its neighbor's neighbor" (east: i32, north: i32, rule: Neighbors) {
  square = Square { east, north }
  expect square.neighbors(rule).all(other => other.neighbors(rule).has(square))
}

test "the grid's range" {
  expect Square { east: 1_000_000_000, north: -1_000_000_000 }.is_in_range()
  expect not Square { east: 1_000_000_001, north: 0 }.is_in_range()
  expect not Square { east: 0, north: Int.min_value() }.is_in_range()
}
