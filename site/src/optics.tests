expect passage(Cell {}, :blue) == Passage { straight: 4019, scattered: 21 }
expect passage(Cell {}, :red) == Passage { straight: 3785, scattered: 20 }

test "silt scatters far more light than it absorbs" {
  thick = passage(Cell { silt: 255 }, :blue)
  expect thick.scattered > 5 * (whole - thick.straight - thick.scattered)
}

test "the edge of a body stops its share of the light" {
  expect passage(Cell { cover: 128 }, :blue).straight == 2001
}
