fn run_for(edit world: World, seconds: Size) {
  for _ in 0..seconds * steps_per_second { world.step() }
}

test "a fish that's short of lamps is spotted, and darts away" {
  var world = World.new()

  // A newcomer gets some time to look around first.
  run_for(edit world, 15)
  expect world.score.times_spotted == 0

  for _ in 0..600 {
    if world.score.times_spotted == 0 { world.step() }
  }

  expect world.score.times_spotted == 1 and world.fish.mood == :darting
  expect world.hunters.count(hunter => hunter.act is :lunging(_)) == 1
}

test "a hunter that's fooled by silt far from the fish lunges, but that isn't a sighting" {
  var world = World.new()
  world.obey(:press(vec2(148, 45)))
  var steps = 0
  while steps < 600 and world.hunters[1].act == :patrolling {
    world.step()
    steps += 1
  }

  expect world.hunters[1].act is :lunging(_) and world.hunters[1].at.x - world.fish.at.x > 40
  expect world.score.times_spotted == 0 and world.score.unseen == steps
  expect world.fish.mood == :cruising
}

test "two hunters that are sure at the same tick each count a sighting" {
  var world = World.new()
  world.hunters = [Hunter.new(80, 0), Hunter.new(80, 0), Hunter.new(140, 0)]
  for _ in 0..119 { world.step() }
  expect world.score.times_spotted == 0

  world.step()
  expect (world.score.times_spotted, world.score.unseen, world.score.best) == (2, 0, 120)
}

test "a plume of silt comes by itself, and dims the light below it" {
  var world = World.new()
  world.steps = 30 * steps_per_second
  run_for(edit world, 6)
  thickest = world.sea.water.map(cell => cell.silt).max() else 0
  under = lattice.column_at(world.silt.puffs.sum(puff => puff.at.x) / F32(world.silt.puffs.size))
  expect thickest > 60
  expect world.view.light[under].blue < world.view.light[160].blue * 3 / 4
}

test "left alone, the fish learns to hide, and stays hidden as the sun goes down" {
  set_time_limit(3m)
  var world = World.new()
  run_for(edit world, 45)
  expect world.lamps.keeper == :instinct and world.lamps.is_placed == [true; 12]

  (by_day, times_spotted) = (world.lamps.tuning, world.score.times_spotted)
  run_for(edit world, 65)
  expect world.sky.sun.is_moon and world.lamps.tuning.brightness < by_day.brightness * 2 / 3
  expect world.score.times_spotted <= times_spotted + 1

  // A sunset is red, but the sea has still absorbed a larger share of red than of the others.
  lost = world.sea.lights.map(light => F64(light.absorbed) / F64(light.emitted))
  expect lost[0] > lost[1] > lost[2]
}

test "once the player has touched the lamps, instinct leaves them alone" {
  var world = World.new()
  world.obey(:trust_instinct(true))
  world.obey(:tune(Tuning { brightness: 5, green: 6, red: 7 }))
  world.score.record_sighting()
  world.score.record_sighting()
  run_for(edit world, 1)
  expect world.lamps
    == Lamps { tuning: Tuning { brightness: 5, green: 6, red: 7 }, keeper: :player }
}

test "a lamp can be placed and taken away, and either takes the lamps back from instinct" {
  var world = World.new()
  for is_placed in [true, false] {
    world.obey(:trust_instinct(true))
    expect world.lamps.keeper == :instinct

    world.obey(:place_lamp(2, is_placed))
    expect world.lamps.is_placed[2] == is_placed and world.lamps.keeper == :player
  }
}

test "instinct that's been switched off doesn't come back by itself" {
  var world = World.new()
  world.obey(:trust_instinct(false))
  world.score.record_sighting()
  world.score.record_sighting()
  run_for(edit world, 1)
  expect world.lamps == Lamps { keeper: :player }
}

test "letting go stops the pouring" {
  var world = World.new()
  world.obey(:press(vec2(40, 20)))
  world.step()
  world.obey(:let_go)
  world.step()
  expect world.silt.puffs.size == 3
}

test "the fish darts away from the side that the hunter is on" {
  for (hunter_x, is_leftward) in [(F32(80), false), (F32(99), true)] {
    var world = World.new()
    world.hunters = [Hunter.new(hunter_x, 0)]
    run_for(edit world, 2)
    expect world.score.times_spotted == 1 and (world.fish.goal.x < world.fish.at.x) == is_leftward
  }
}

test "two steps give the light one tick, and nothing else takes a packet away" {
  var world = World.new()
  world.obey(:press(vec2(60, 10)))
  for _ in 0..20 {
    var ticked = copy world.sea
    world.step()
    expect world.sea == ticked

    world.step()
    ticked.water = world.sea.water
    ticked.tick()
    for k, light in world.sea.lights {
      expect (light.absorbed, light.gone) == (ticked.lights[k].absorbed, ticked.lights[k].gone)
      for slot, count in ticked.lights[k].packets { expect light.packets[slot] >= count }
    }
  }
}

// Presses and drags land anywhere in the window, and sometimes beyond it.
fn random_order(seed: Int) -> Order {
  at = vec2(random(seed + 1) * 240 - 32, random(seed + 2) * 120 - 30)
  percent = (random(seed + 3) * 101).to_int_clamped(0, 100)
  match (random(seed) * 9).to_int_clamped(0, 8) {
    0 => :press(at)
    1 => :press(vec2(88, 24).mix(at, 0.2))
    2 | 3 => :point(at)
    4 => if percent < 50 { :let_go } else { :leave }
    5 => :place_lamp(percent % 12, percent < 70)
    6 => :tune(Tuning { brightness: percent, green: 100 - percent, red: percent })
    7 => :cover_sun
    else => :trust_instinct(percent < 50)
  }
}

test "a minute of wild play keeps the fish in bounds, and every sighting comes from a patch" {
  set_time_limit(3m)
  var world = World.new()
  for step in 0..60 * steps_per_second {
    if step % 10 == 0 { world.obey(random_order(step)) }
    times_before = world.score.times_spotted
    world.step()
    expect 40 < world.fish.at.x < 136 and 10 < world.fish.at.y < 38
    if world.score.times_spotted > times_before {
      expect world.hunters.any(
        hunter => world.view.patch_at(lattice.column_at(hunter.at.x)) is not none
      )
    }
  }

  expect world.score.times_spotted > 0
}

test "the fish waits under the pointer, and swims on when it has gone" {
  var world = World.new()
  world.obey(:point(vec2(92, 24)))
  run_for(edit world, 2)
  expect world.fish.at == vec2(88, 24)

  world.obey(:leave)
  run_for(edit world, 2)
  expect world.fish.at.x > 90
}

test "a narrow window follows the fish, but not while it's being dragged" {
  var world = World.new()
  world.obey(:press(vec2(92, 24)))
  world.obey(:point(vec2(62, 24)))
  run_for(edit world, 2)
  expect world.fish.at.x < 62 and world.focus_x == 88

  world.obey(:leave)
  run_for(edit world, 2)
  expect (world.focus_x - world.fish.at.x).abs() < 1
}

test "two seconds after a cloud is sent, it covers the sun, and only the light has changed" {
  var world = World.new()
  world.steps = 80 * steps_per_second
  world.step()
  var untouched = copy world
  world.obey(:cover_sun)
  run_for(edit world, 2)
  run_for(edit untouched, 2)
  expect world.sky.clouds.any(cloud => cloud.cover(world.sky.sun.at) == 1)
  expect world.sea.shining_down_on(88, 0).b < untouched.sea.shining_down_on(88, 0).b * 0.6
  expect world.silt == untouched.silt and world.lamps == untouched.lamps
  expect world.hand == untouched.hand and world.fish == untouched.fish
}

test "a cloud that's caught on its way to the sun stays with the hand, and doesn't go on afterward" {
  var world = World.new()
  world.obey(:cover_sun)
  world.step()
  caught_at = world.sky.clouds[1].at
  expect caught_at.x < 110

  world.obey(:press(caught_at))
  run_for(edit world, 1)
  world.obey(:let_go)
  run_for(edit world, 1)
  expect 1 < world.sky.clouds[1].at.x - caught_at.x < 1.3
}

test "sending a cloud that the hand already holds does nothing" {
  var world = World.new()
  world.obey(:press(vec2(112, -6.5)))
  var untouched = copy world
  world.obey(:cover_sun)
  world.step()
  untouched.step()
  expect world.sky == untouched.sky
}

test "holding another cloud doesn't stop the one that was sent" {
  var world = World.new()
  world.obey(:cover_sun)
  world.obey(:press(vec2(160, -8.5)))
  run_for(edit world, 2)
  expect world.sky.clouds[1].cover(world.sky.sun.at) == 1 and world.sky.clouds[2].at.x < 160.1
}

test "a jelly's flash lights the water above it" {
  var world = World.new()
  jelly =
    jellies.swarm(world.time()).first_where(each => each.flash > 0) else panic("one is flashing")
  world.tick_light()
  (x, y) = (lattice.column_at(jelly.at.x), lattice.row_at(jelly.at.y) - 10)
  expect world.sea.lights[2].at(x, y, :up) > 3 * world.sea.lights[2].at(x + 10, y, :up)
}

// The blue packets that are going one way, a tick after the lamps are set to this brightness.
fn going(direction: lattice.Direction, brightness: lamps.Percent) -> Int {
  var world = World.new(), count = 0
  world.obey(:tune(Tuning { brightness, green: 0, red: 0 }))
  world.tick_light()
  for y in 0..lattice.rows {
    for x in 0..lattice.columns { count += world.sea.light(:blue).at(x, y, direction) }
  }

  count
}

test "the lamps lean their light as far as the sun does" {
  left = F32(going(:steep_left, 100) - going(:steep_left, 0))
  right = F32(going(:steep_right, 100) - going(:steep_right, 0))
  lean = Sky.new(opening_time).sun.lean
  expect lean > 0.2 and ((right - left) / (right + left) - lean).abs() < 0.001
}

test "a tap on one lamp leaves the others alone, though the fish bolts before the finger lifts" {
  var world = World.new()
  world.lamps.is_placed = [true; 12]
  world.obey(:press(vec2(101, 28)))
  world.fish.flee(80)
  run_for(edit world, 1)
  world.obey(:point(vec2(101.1, 28)))
  expect world.lamps.is_placed.count(is_placed => is_placed) == 11
}

test "a hunter that's fooled near the side of the sea doesn't swim out of it" {
  var world = World.new()
  world.obey(:press(vec2(150, 45)))
  for _ in 0..30 * steps_per_second {
    world.step()
    expect world.hunters[1].at.x < 176
  }
}
