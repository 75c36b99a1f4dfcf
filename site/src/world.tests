fn run_for(edit world: World, seconds: Size) {
  for _ in 0..seconds * steps_per_second { world.step() }
}

test "a fish that's short of lamps is spotted, and darts away" {
  var world = World.new()

  // A newcomer gets some time to look around first.
  run_for(edit world, 15)
  expect world.score.times_spotted == 0

  for _ in 0..600 {
    if world.score.times_spotted == 0 { world.step() }
  }

  expect world.score.times_spotted == 1 and world.fish.mood == :darting
  expect world.hunters.count(hunter => hunter.act is :lunging(_)) == 1
}

test "a plume of silt comes by itself, and dims the light below it" {
  var world = World.new()
  world.steps = 30 * steps_per_second
  run_for(edit world, 6)
  thickest = world.sea.water.map(cell => cell.silt).max() else 0
  under = lattice.column_at(world.silt.puffs.sum(puff => puff.at.x) / F32(world.silt.puffs.size))
  expect thickest > 60
  expect world.view.light[under].blue < world.view.light[160].blue * 3 / 4
}

test "left alone, the fish learns to hide, and stays hidden as the sun goes down" {
  set_time_limit(3m)
  var world = World.new()
  run_for(edit world, 45)
  expect world.lamps.keeper == :instinct and world.lamps.is_placed == [true; 12]

  (by_day, times_spotted) = (world.lamps.tuning, world.score.times_spotted)
  run_for(edit world, 65)
  expect world.sky.sun.is_moon and world.lamps.tuning.brightness < by_day.brightness * 2 / 3
  expect world.score.times_spotted <= times_spotted + 1
}

test "once the player has touched the lamps, instinct leaves them alone" {
  var world = World.new()
  world.obey(:trust_instinct(true))
  world.obey(:tune(Tuning { brightness: 5, green: 6, red: 7 }))
  world.score.record_sighting()
  world.score.record_sighting()
  run_for(edit world, 1)
  expect world.lamps
    == Lamps { tuning: Tuning { brightness: 5, green: 6, red: 7 }, keeper: :player }
}
