fn run_for(edit world: World, seconds: Size) {
  for _ in 0..seconds * steps_per_second { world.step() }
}

test "a fish that's short of lamps is spotted, and darts away" {
  var world = World.new()
  run_for(edit world, 18)
  expect world.times_spotted == 0

  for _ in 0..600 {
    if world.times_spotted == 0 { world.step() }
  }

  expect world.times_spotted == 1 and world.fish.mood == :fleeing
  expect world.hunters.count(hunter => hunter.act is :lunging(_)) == 1
}
