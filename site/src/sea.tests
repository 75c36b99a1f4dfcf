fn shine(edit sea: Sea, ticks: Int) {
  sky = Sky.new(85)
  for tick in 0..ticks {
    sea.let_in_daylight(sky, F32(tick) / 30)
    sea.tick()
  }
}

test "the fan shares out all of the light, however it leans" (tenths: i8) {
  var sum: F32 = 0
  for direction in Direction.all { sum += share_of_fan(direction, F32(tenths % 10) / 10) }
  expect (sum - 1).abs() < 0.0001
}

test "daylight takes a tick a row to reach the eyes, and is mostly blue by then" {
  var sea = Sea.new()
  shine(edit sea, eye_row - 1)
  expect sea.view().light[88] == Spectrum {}

  shine(edit sea, 20)
  seen = sea.view().light[88]
  expect 40_000 < seen.blue < 60_000
    and seen.green < seen.blue * 2 / 3
    and seen.red < seen.blue / 20
}

test "open water has no patches, and a body casts one straight below it" {
  var sea = Sea.new()
  shine(edit sea, 80)
  open = sea.view()
  for x in 0..columns { expect open.patch_at(x) is none }

  for x in 50..70 { sea.water[lattice.cell_at(x, 30)].cover = 255 }
  shine(edit sea, 40)
  expect sea.view().patch_at(60) == :dark and sea.view().patch_at(100) is none
}

// What the eyes see of 25,000 blue packets in one slot.
fn blue_seen(x: Column, y: Row, direction: Direction) -> List<u32> {
  var sea = Sea.new()
  sea.emit(x, y, direction, rgb(0, 0, 0.125))
  view = sea.view()
  expect view.light.all(seen => seen.red == 0 and seen.green == 0)
  view.light.map(seen => seen.blue)
}

test "an eye only receives the packets in its own row that are going down, or steeply down" {
  seen = Direction.all.filter(direction => blue_seen(80, 56, direction).any(n => n > 0))
  expect seen == [:steep_left, :down, :steep_right]
  expect blue_seen(80, 55, :down).max() == 0 and blue_seen(80, 57, :down).max() == 0
}

test "an eye gathers from four columns on each side, and the last column stands in past an edge" {
  expect blue_seen(80, 56, :down)[75..86]
    == [0, 1000, 2000, 3000, 4000, 5000, 4000, 3000, 2000, 1000, 0]
  expect blue_seen(0, 56, :down)[..6] == [15_000, 10_000, 6000, 3000, 1000, 0]
  expect blue_seen(175, 56, :down)[170..] == [0, 1000, 3000, 6000, 10_000, 15_000]
}

test "a white flash loses red first, in every slot, as it meets silt, a body and a corner" {
  var sea = Sea.new()
  for k, edit cell in sea.water { cell.silt = u8(k * 37 % 256) }
  for x in 0..6 { sea.water[lattice.cell_at(x, 7)].cover = u8(x * 51) }
  for direction in Direction.all { sea.emit(3, 3, direction, rgb(5, 5, 5)) }
  for _ in 0..12 {
    sea.tick()
    (red, green, blue) = (sea.light(:red), sea.light(:green), sea.light(:blue))
    expect red.absorbed > green.absorbed > blue.absorbed
    for k in 0..lattice.slot_count { expect red.packets[k] <= green.packets[k] <= blue.packets[k] }
  }

  expect 0 < sea.light(:red).gone < sea.light(:blue).gone
}

test "light that leans to the right sends more of its fan that way" {
  var sea = Sea.new()
  sea.shine_down(80, 10, rgb(0, 0, 1), 0.5)
  for k, count in [4000, 11_000, 21_000, 56_000, 63_000, 33_000, 12_000, 0, 0, 0, 0, 0] {
    expect (Int(sea.light(:blue).at(80, 10, Direction.all[k])) - count).abs() <= 1
  }
}

test "the waves even out, so that each column gets the light of the sky above it" {
  var sea = Sea.new()
  sky = Sky.new(85)
  for tick in 0..1000 { sea.let_in_daylight(sky, F32(tick) * 7) }
  for x in 0..columns {
    entered = Direction.all.sum(direction => Int(sea.light(:blue).at(x, 0, direction)))
    expect (F32(entered) / (1000 * 200_000 * sky.light_at(F32(x) + 0.5).b) - 1).abs() < 0.02
  }
}

test "slanting light comes in at each side, as strong as it is just inside" {
  var sea = Sea.new()
  sea.emit(6, 10, :down_right, rgb(0, 0, 3))
  sea.emit(169, 10, :down_left, rgb(0, 0, 6))
  sea.let_in_daylight(Sky.new(85), 0)
  expect sea.light(:blue).at(0, 10, :down_right) == 100_000
  expect sea.light(:blue).at(175, 10, :down_left) == 200_000
}
