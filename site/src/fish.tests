fn cover_at(water: [Cell], x: lattice.Column, y: lattice.Row) -> u8 {
  water[lattice.cell_at(x, y)].cover
}

test "the deep end of the body is the end that it faces, and it leaves no cover behind" {
  var water = List.filled(lattice.cell_count, Cell {})
  Fish { at: vec2(60, 20) }.cover(edit water)
  expect cover_at(water, 66, 27) == 255 and cover_at(water, 53, 27) == 0
  expect cover_at(water, 46, 20) == 255 and cover_at(water, 44, 20) == 0

  Fish { at: vec2(60, 20), facing: -1 }.cover(edit water)
  expect cover_at(water, 66, 27) == 0 and cover_at(water, 53, 27) == 255
}

test "it swims to and fro, head first, in the middle of the sea" {
  var fish = Fish {}, backward_steps = 0
  for _ in 0..36_000 {
    fish.step(1.0 / 60.0)
    expect 55 < fish.at.x < 121 and 15 < fish.at.y < 33
    if fish.velocity.x * fish.facing < 0 { backward_steps += 1 }
  }

  expect fish.trips > 10 and backward_steps < 360
}
