import ./lattice { cell_count }

fn clear_water() -> List<Cell> { List.filled(cell_count, Cell {}) }

// A beam of a million packets, some ticks after it set off down from the surface.
fn beam_after(ticks: Int, color: Color, water: [Cell]) -> Light {
  var light = Light.new(color)
  light.emit(80, 0, :down, 1_000_000)
  for _ in 0..ticks { light.tick(water) }
  light
}

test "a beam moves one cell in a tick, and a little of it is scattered every way" {
  light = beam_after(1, :blue, clear_water())
  expect light.at(80, 0, :down) == 0
  expect light.at(80, 1, :down) == 981_201 + 427
  expect light.at(79, 0, :left) == 427 and light.at(81, 1, :down_right) == 427

  // The three upward directions lead out through the surface.
  expect light.gone == 3 * 427
  expect light.absorbed == 1_000_000 - 981_201 - 12 * 427
}

test "red has all but gone at a depth where half of the blue is left" {
  left = Color.all.map(color => beam_after(36, color, clear_water()).at(80, 36, :down))
  expect left[0] < 70_000 and 300_000 < left[1] < 350_000 and left[2] > 500_000
}

test "silt turns a beam aside, and sends some of it back up" {
  clear = beam_after(10, :blue, clear_water())
  cloudy = beam_after(10, :blue, List.filled(cell_count, Cell { silt: 200 }))
  expect cloudy.at(80, 10, :down) < clear.at(80, 10, :down) / 10
  expect cloudy.gone > 5 * clear.gone
}

test "a body stops a beam" {
  var water = clear_water()
  water[cell_at(80, 5)].cover = 255
  light = beam_after(10, :blue, water)
  expect light.at(80, 10, :down) < 100 and light.absorbed > 900_000
}

test "a flash dies away until no packet is left traveling" {
  light = beam_after(300, :blue, clear_water())
  expect light.traveling() == 0 and light.absorbed + light.gone == 1_000_000
  expect light.absorbed > 0 and light.gone > 0
}

test "a beam keeps to its own direction, whichever that is" {
  for direction in Direction.all {
    var light = Light.new(:blue), at: (Column, Row) = (80, 30)
    light.emit(80, 30, direction, 1_000_000)
    for _ in 0..8 {
      light.tick(clear_water())
      at = lattice.neighbor(at.0, at.1, direction) else panic("the beam is far from any edge")
    }

    expect light.at(at.0, at.1, direction) > 850_000
  }
}
