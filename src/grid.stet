// The survey's grid, and which of its squares are neighbors.

// A square's column and row. These count squares, and not metres.
pub data Square { east: Int, north: Int }

// Whether squares have to share an edge to be neighbors, or may just share a corner.
pub type Neighbors = edges | edges_and_corners

const max_coordinate = 1_000_000_000

// Whether a survey may record this square. The limit leaves room to count outward from it.
pub fn Square.is_in_range(self) -> Bool {
  claim result == (max(max(@east, -@east), max(@north, -@north)) <= 1_000_000_000)

  -max_coordinate <= @east <= max_coordinate and -max_coordinate <= @north <= max_coordinate
}

// Squares are listed row by row from the south, and from west to east in each row.
pub fn Square.sort_key(self) -> (Int, Int) { (@north, @east) }

pub fn Square.label(self) -> Text { "({@east},{@north})" }

pub spec fn touches(a: Square, b: Square, rule: Neighbors) -> Bool {
  is_close = -1 <= a.east - b.east <= 1 and -1 <= a.north - b.north <= 1
  is_in_line = a.east == b.east or a.north == b.north
  a != b and is_close and (is_in_line or rule == :edges_and_corners)
}

pub fn Square.neighbors(self, rule: Neighbors) -> List<Square> {
  claim every other: Square { result.has(other) == touches(self, other, rule) }

  var found: List<Square> = [@moved(0, -1), @moved(-1, 0), @moved(1, 0), @moved(0, 1)]
  if rule == :edges_and_corners {
    found.extend([@moved(-1, -1), @moved(1, -1), @moved(-1, 1), @moved(1, 1)])
  }

  found
}

fn Square.moved(self, east: Int, north: Int) -> Square {
  Square { east: @east + east, north: @north + north }
}
