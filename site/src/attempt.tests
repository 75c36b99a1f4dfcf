import shading { Vec2, vec2 }
import ./lamps { Percent, Tuning }
import ./sea_helpers { all_twelve, spread_out }

// The player acts once, five seconds in.
fn play(challenge: Challenge, act: fn(World) -> List<Order>) -> Attempt {
  var attempt = Attempt.new(challenge)
  for _ in 0..300 { attempt.step() }
  for order in act(attempt.world) { attempt.obey(order) }
  while attempt.meter.ending() is none { attempt.step() }
  attempt
}

fn is_won_in_good_time(attempt: Attempt) -> Bool {
  attempt.meter.ending() is some(:won(tenths)) and 200 <= tenths <= 350
}

fn tune(brightness: Percent, green: Percent, red: Percent) -> List<Order> {
  [:tune(Tuning { brightness, green, red })]
}

// Lamps are numbered from the tail, from 1 to 12.
fn place(numbers: [Int]) -> List<Order> { numbers.map(lamp => Order.place_lamp(lamp - 1, true)) }

fn drag_fish(world: World, to: Vec2) -> List<Order> { [:press(world.fish.at), :point(to)] }

test "each challenge opens in a lit sea, at its own hour and with its own lamps" {
  usual = World.new()
  for (challenge, time, count, brightness, green, red) in [
    (Challenge.first_light, F32(62), 0, 50, 50, 50),
    (Challenge.moonlight, F32(185), 12, 73, 74, 24),
    (Challenge.eight_lamps, F32(62), 0, 73, 74, 24),
    (Challenge.too_dim, F32(62), 12, 48, 74, 24),
    (Challenge.deep_blue, F32(62), 12, 65, 62, 12),
  ] {
    world = Attempt.new(challenge).world
    expect world.time() == time and world.sky.sun.is_moon == (time == 185)
    expect world.lamps.count() == count and world.lamps.tuning == Tuning { brightness, green, red }
    expect world.view.light.all(light => light.blue > 0)
    expect (world.fish, world.tally, world.score) == (usual.fish, usual.tally, usual.score)
    expect world.hunters == usual.hunters and world.sky.clouds == usual.sky.clouds
  }
}

test "left alone, each is lost at 90 seconds, with no silt and no help from instinct" {
  set_time_limit(5m)
  challenge = each(Challenge.all)
  var attempt = Attempt.new(challenge)
  for _ in 0..5400 {
    expect attempt.meter.ending() is none
    attempt.step()
    expect attempt.world.silt.puffs.is_empty()
  }

  expect attempt.meter.ending() == :lost and attempt.world.score.times_spotted > 2
  expect attempt.world.lamps == challenge.first_lamps()
}

test "First light is won by twelve matched lamps, and at the same step every time" {
  set_time_limit(3m)
  attempt = play(:first_light, _ => place(all_twelve) + tune(73, 74, 24))
  expect is_won_in_good_time(attempt)
  expect play(:first_light, _ => place(all_twelve) + tune(73, 74, 24)) == attempt
}

test "Moonlight is won by dimming the lamps, and then the sea stops and takes no more orders" {
  set_time_limit(3m)
  won = play(:moonlight, _ => tune(30, 57, 14))
  expect is_won_in_good_time(won)

  var attempt = copy won
  for order in tune(1, 2, 3) + [:point(vec2(88, 24))] {
    attempt.obey(order)
    attempt.step()
  }

  expect attempt == won
}

test "in Moonlight, dawn comes with 35 seconds left, as its aim says" {
  set_time_limit(3m)
  var attempt = Attempt.new(:moonlight)
  while attempt.world.sky.sun.is_moon and attempt.meter.ending() is none { attempt.step() }
  expect attempt.meter.seconds_left() == 35
}

test "Eight lamps is won by lamps that are spread out and bright, and needs both" {
  set_time_limit(5m)
  expect is_won_in_good_time(play(:eight_lamps, _ => place(spread_out) + tune(86, 74, 24)))
  expect play(:eight_lamps, _ => place(spread_out) + tune(73, 74, 24)).meter.ending() == :lost
  expect play(:eight_lamps, _ => place(all_twelve[2..10]) + tune(86, 74, 24)).meter.ending()
    == :lost
}

test "Too dim is won by sending a cloud over the sun, with the button or the hand" {
  set_time_limit(3m)
  expect is_won_in_good_time(play(:too_dim, _ => [:cover_sun]))

  // The hand has to let go, so that the cloud drifts along with the sun.
  var attempt = Attempt.new(:too_dim)
  while attempt.meter.ending() is none {
    if attempt.meter.steps == 300 { attempt.obey(:press(attempt.world.sky.sun.at)) }
    if attempt.meter.steps == 360 { attempt.obey(:let_go) }
    attempt.step()
  }

  expect is_won_in_good_time(attempt)
}

test "Deep blue is won by holding the fish deep, and lost by holding it shallow" {
  set_time_limit(3m)
  expect is_won_in_good_time(play(:deep_blue, world => drag_fish(world, vec2(88, 36))))
  expect play(:deep_blue, world => drag_fish(world, vec2(88, 12))).meter.ending() == :lost
}

test "in Too dim and Deep blue, a press on the water pours nothing, and a stroke changes no lamp" {
  challenge = each(Challenge.too_dim, Challenge.deep_blue)
  var attempt = Attempt.new(challenge)
  for order in [Order.press(vec2(40, 20)), :let_go, :press(vec2(74, 24.5)), :point(vec2(102, 29))] {
    attempt.obey(order)
    for _ in 0..6 { attempt.step() }
  }

  expect attempt.world.silt.puffs.is_empty() and attempt.world.lamps == challenge.first_lamps()
}
