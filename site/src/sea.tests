fn shine(edit sea: Sea, ticks: Int) {
  sky = Sky.new(85)
  for tick in 0..ticks {
    sea.let_in_daylight(sky, F32(tick) / 30)
    sea.tick()
  }
}

test "the fan shares out all of the light, however it leans" (tenths: i8) {
  var sum: F32 = 0
  for direction in Direction.all { sum += share_of_fan(direction, F32(tenths % 10) / 10) }
  expect (sum - 1).abs() < 0.0001
}

test "daylight takes a tick a row to reach the eyes, and is mostly blue by then" {
  var sea = Sea.new()
  shine(edit sea, eye_row - 1)
  expect sea.view().light[88] == Spectrum {}

  shine(edit sea, 20)
  seen = sea.view().light[88]
  expect 40_000 < seen.blue < 60_000
    and seen.green < seen.blue * 2 / 3
    and seen.red < seen.blue / 20
}

test "open water has no patches, and a body casts one straight below it" {
  var sea = Sea.new()
  shine(edit sea, 80)
  open = sea.view()
  for x in 0..columns { expect open.patch_at(x) is none }

  for x in 50..70 { sea.water[lattice.cell_at(x, 30)].cover = 255 }
  shine(edit sea, 40)
  expect sea.view().patch_at(60) == :dark and sea.view().patch_at(100) is none
}

// What the eyes see of 25,000 blue packets in one slot.
fn blue_seen(x: Column, y: Row, direction: Direction) -> List<u32> {
  var sea = Sea.new()
  sea.emit(x, y, direction, rgb(0, 0, 0.125))
  view = sea.view()
  expect view.light.all(seen => seen.red == 0 and seen.green == 0)
  view.light.map(seen => seen.blue)
}

test "an eye only receives the packets in its own row that are going down, or steeply down" {
  seen = Direction.all.filter(direction => blue_seen(80, 56, direction).any(n => n > 0))
  expect seen == [:steep_left, :down, :steep_right]
  expect blue_seen(80, 55, :down).max() == 0 and blue_seen(80, 57, :down).max() == 0
}

test "an eye gathers from four columns on each side, and the last column stands in past an edge" {
  expect blue_seen(80, 56, :down)[75..86]
    == [0, 1000, 2000, 3000, 4000, 5000, 4000, 3000, 2000, 1000, 0]
  expect blue_seen(0, 56, :down)[..6] == [15_000, 10_000, 6000, 3000, 1000, 0]
  expect blue_seen(175, 56, :down)[170..] == [0, 1000, 3000, 6000, 10_000, 15_000]
}

test "a white flash loses red first, in every slot, as it meets silt, a body and a corner" {
  var sea = Sea.new()
  for k, edit cell in sea.water { cell.silt = u8(k * 37 % 256) }
  for x in 0..6 { sea.water[lattice.cell_at(x, 7)].cover = u8(x * 51) }
  for direction in Direction.all { sea.emit(3, 3, direction, rgb(5, 5, 5)) }
  for _ in 0..12 {
    sea.tick()
    (red, green, blue) = (sea.light(:red), sea.light(:green), sea.light(:blue))
    expect red.absorbed > green.absorbed > blue.absorbed
    for k in 0..lattice.slot_count { expect red.packets[k] <= green.packets[k] <= blue.packets[k] }
  }

  expect 0 < sea.light(:red).gone < sea.light(:blue).gone
}
