fn cover_at(water: [Cell], x: lattice.Column, y: lattice.Row) -> u8 {
  water[lattice.cell_at(x, y)].cover
}

test "the deep end of the body is the end that it faces, and it leaves no cover behind" {
  var water = List.filled(lattice.cell_count, Cell {})
  Fish { at: vec2(60, 20) }.cover(edit water)
  expect cover_at(water, 66, 27) == 255 and cover_at(water, 53, 27) == 0
  expect cover_at(water, 46, 20) == 255 and cover_at(water, 44, 20) == 0

  Fish { at: vec2(60, 20), facing: -1 }.cover(edit water)
  expect cover_at(water, 66, 27) == 0 and cover_at(water, 53, 27) == 255
}

test "it swims to and fro, head first, in the middle of the sea" {
  var fish = Fish {}, backward_steps = 0
  for _ in 0..36_000 {
    fish.step(1.0 / 60.0)
    expect 55 < fish.at.x < 121 and 15 < fish.at.y < 33
    if fish.velocity.x * fish.facing < 0 { backward_steps += 1 }
  }

  expect fish.trips > 10 and backward_steps < 360
}

test "it darts well clear of a hunter, even from a corner, and then calms down" {
  for (x, hunter_x, escape_x) in [
    (F32(88), F32(80), F32(120)), (88, 95, 56), (130, 120, 98), (46, 50, 78),
  ] {
    var fish = Fish { at: vec2(x, 24) }
    fish.flee(hunter_x)
    for _ in 0..150 { fish.step(1.0 / 60.0) }
    expect (fish.at.x - escape_x).abs() < 3 and fish.mood == :cruising
  }
}

test "a cell on the outline is only partly covered, and the silt is left as it was" {
  var water = List.filled(lattice.cell_count, Cell { silt: 9 })
  Fish { at: vec2(60, 20.3) }.cover(edit water)
  for x in 45..75 {
    along = F32(x) + 0.5 - 60
    covered = List.filled_by(lattice.rows, y => Int(cover_at(water, x, y))).sum()
    expect (F32(covered) / 255 - (body.belly_at(along) - body.back_at(along))).abs() < 0.02
  }

  expect water.all(cell => cell.silt == 9)
}
