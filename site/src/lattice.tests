// Where a packet is after some ticks, or none if it has left the sea.
fn follow(x: Column, y: Row, direction: Direction, ticks: Int) -> (Column, Row)? {
  var at = (x, y)
  for _ in 0..ticks { at = try neighbor(at.0, at.1, direction) }
  at
}

expect Direction.all.size == direction_count

test "each direction has its own slope" {
  ends = Direction.all.map(direction => follow(80, 30, direction, 21) else (0, 0))
  expect ends.map(end => end.0 - 80) == [-21, -7, -3, 0, 3, 7, 21, 21, 21, 0, -21, -21]
  expect ends.map(end => end.1 - 30) == [21, 21, 21, 21, 21, 21, 21, 0, -21, -21, -21, 0]
}

test "light leaves by all four edges, and doesn't wrap around" {
  expect follow(0, 30, :left, 1) is none and follow(175, 30, :right, 1) is none
  expect follow(80, 0, :up, 1) is none and follow(80, 63, :down, 1) is none
}

// The claims about hunters speak of columns, and this ties those to the places that are drawn.
test "a place is in the cell that it's drawn in, or else in the nearest one" {
  for k in -20..200 {
    for within in [F32(0), 0.5, 0.999] {
      expect column_at(F32(k) + within) == k.clamp(0, 175)
      expect row_at(F32(k) + within) == k.clamp(0, 63)
    }
  }
}
