fn run_for(edit world: World, seconds: Size) {
  for _ in 0..seconds * steps_per_second { world.step() }
}

test "a fish that's short of lamps is spotted, and darts away" {
  var world = World.new()

  // A newcomer gets some time to look around first.
  run_for(edit world, 15)
  expect world.times_spotted == 0

  for _ in 0..600 {
    if world.times_spotted == 0 { world.step() }
  }

  expect world.times_spotted == 1 and world.fish.mood == :darting
  expect world.hunters.count(hunter => hunter.act is :lunging(_)) == 1
}

test "a plume of silt comes by itself, and dims the light below it" {
  var world = World.new()
  world.steps = 30 * steps_per_second
  run_for(edit world, 6)
  thickest = world.sea.water.map(cell => cell.silt).max() else 0
  under = lattice.column_at(world.silt.puffs.sum(puff => puff.at.x) / F32(world.silt.puffs.size))
  expect thickest > 60
  expect world.view.light[under].blue < world.view.light[160].blue * 3 / 4
}
