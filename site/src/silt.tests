fn clouded_by(silt: Silt) -> List<Cell> {
  var water = List.filled(cell_count, Cell { silt: 9 })
  silt.cloud(edit water)
  water
}

fn drift_for(edit silt: Silt, seconds: Size) {
  for tick in 0..seconds * 30 { silt.step(F32(tick) / 30, 1.0 / 30.0) }
}

test "silt clouds the water where it's poured, and then clears" {
  var silt = Silt.new()
  for _ in 0..100 { silt.pour(vec2(40, 20), Vec2.zero()) }
  drift_for(edit silt, 1)
  water = clouded_by(silt)
  expect water[cell_at(40, 20)].silt > 50 and water[cell_at(60, 20)].silt == 0

  drift_for(edit silt, 26)
  expect silt.puffs.is_empty() and clouded_by(silt).all(cell => cell.silt == 0)
}

test "pouring for ever doesn't pile up puffs" {
  var silt = Silt.new()
  for _ in 0..5000 { silt.pour(vec2(40, 20), Vec2.zero()) }
  expect silt.puffs.size == 2000
}

test "silt that's poured anywhere stays in the water or leaves it" (x: i16, y: i8) {
  var silt = Silt.new()
  silt.pour(vec2(F32(x), F32(y)), vec2(0, -30))
  drift_for(edit silt, 1)
  expect silt.puffs.all(puff => 0 < puff.at.x < 176 and 0 < puff.at.y < 64)
}
