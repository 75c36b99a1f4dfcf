fn shine(edit sea: Sea, ticks: Int) {
  sky = Sky.new(85)
  for tick in 0..ticks {
    sea.let_in_daylight(sky, F32(tick) / 30)
    sea.tick()
  }
}

test "the fan shares out all of the light, however it leans" (tenths: i8) {
  var sum: F32 = 0
  for direction in Direction.all { sum += share_of_fan(direction, F32(tenths % 10) / 10) }
  expect (sum - 1).abs() < 0.0001
}

test "daylight takes a tick a row to reach the eyes, and is mostly blue by then" {
  var sea = Sea.new()
  shine(edit sea, eye_row - 1)
  expect sea.view().light[88] == Spectrum {}

  shine(edit sea, 20)
  seen = sea.view().light[88]
  expect 40_000 < seen.blue < 60_000
    and seen.green < seen.blue * 2 / 3
    and seen.red < seen.blue / 20
}

test "open water has no patches, and a body casts one straight below it" {
  var sea = Sea.new()
  shine(edit sea, 80)
  open = sea.view()
  for x in 0..columns { expect open.patch_at(x) is none }

  for x in 50..70 { sea.water[lattice.cell_at(x, 30)].cover = 255 }
  shine(edit sea, 40)
  expect sea.view().patch_at(60) == :dark and sea.view().patch_at(100) is none
}
