expect passage(Cell {}, :blue) == Passage { straight: 4019, scattered: 21 }
expect passage(Cell {}, :red) == Passage { straight: 3785, scattered: 20 }

test "silt scatters far more light than it absorbs" {
  thick = passage(Cell { silt: 255 }, :blue)
  expect thick.scattered > 5 * (whole - thick.straight - thick.scattered)
}

test "the edge of a body stops its share of the light" {
  expect passage(Cell { cover: 128 }, :blue).straight == 2001
}

// The claims about a tick take these shares as given, so they're compared with plain fractions.
test "every cell's shares are within rounding of what the water, the silt and the body leave" {
  for (color, in_water, in_silt) in [
    (Color.red, 290.0, 190.0),
    (Color.green, 105.0, 170.0),
    (Color.blue, 55.0, 160.0),
  ] {
    for silt in 0..=255 {
      for cover in [0, 1, 100, 254] {
        (murk, open) = (F64(silt) / 255.0, 1.0 - F64(cover) / 255.0)
        surviving = (4096.0 - in_water - in_silt * murk) * open
        scattered = surviving * (22.0 + 1500.0 * murk) / 4096.0
        shares = passage(Cell { silt: u8(silt), cover: u8(cover) }, color)
        expect (F64(shares.scattered) - scattered).abs() < 2.5
        expect (F64(shares.straight) - (surviving - scattered)).abs() < 2.5
      }
    }
  }
}
