fn clouded_by(silt: Silt) -> List<Cell> {
  var water = List.filled(cell_count, Cell { silt: 9 })
  silt.cloud(edit water)
  water
}

fn drift_for(edit silt: Silt, seconds: Size) {
  for tick in 0..seconds * 30 { silt.step(F32(tick) / 30, 1.0 / 30.0) }
}

test "silt clouds the water where it's poured, and then clears" {
  var silt = Silt.new()
  for _ in 0..100 { silt.pour(vec2(40, 20), Vec2.zero()) }
  drift_for(edit silt, 1)
  water = clouded_by(silt)
  expect water[cell_at(40, 20)].silt > 50 and water[cell_at(60, 20)].silt == 0

  drift_for(edit silt, 26)
  expect silt.puffs.is_empty() and clouded_by(silt).all(cell => cell.silt == 0)
}

test "pouring for ever doesn't pile up puffs" {
  var silt = Silt.new()
  for _ in 0..5000 { silt.pour(vec2(40, 20), Vec2.zero()) }
  expect silt.puffs.size == 2000
}

test "in a sea that's full of puffs, new ones take the place of the oldest" {
  var silt = Silt.new()
  for _ in 0..2000 { silt.pour(vec2(40, 20), Vec2.zero()) }
  for _ in 0..500 { silt.pour(vec2(140, 20), Vec2.zero()) }
  expect silt.puffs.count(puff => puff.at.x > 100) == 500
}

test "a puff fades in and out, and leaves a body's cover alone" {
  for (age, least, most) in [
    (F32(0), 0, 0), (F32(2), 70, 85), (F32(17), 25, 43), (F32(25.9), 0, 0),
  ] {
    var water = List.filled(cell_count, Cell { cover: 7 })
    Silt { puffs: [Puff { at: vec2(40, 20), velocity: Vec2.zero(), grain: 0, age }] }.cloud(
      edit water
    )
    expect least <= water.sum(cell => Int(cell.silt)) <= most
    expect water.all(cell => cell.cover == 7)
  }
}

test "a puff sinks through the current, and a coarse one sinks faster" {
  flow = current(vec2(40, 20), 0)
  var silt = Silt {
    puffs: [F32(0), 1].map(grain => Puff { at: vec2(40, 20), velocity: flow, grain }),
  }

  silt.step(0, 0.1)
  expect flow.y < silt.puffs[0].velocity.y < silt.puffs[1].velocity.y
}

test "silt that's poured anywhere stays in the water or leaves it" (x: i16, y: i8) {
  var silt = Silt.new()
  silt.pour(vec2(F32(x), F32(y)), vec2(0, -30))
  drift_for(edit silt, 1)
  expect silt.puffs.all(puff => 0 < puff.at.x < 176 and 0 < puff.at.y < 64)
}
