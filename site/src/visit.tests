import shading { vec2 }
import ./hand { Hand }
import ./lamps { Lamps, Tuning }
import ./sea_helpers { all_twelve, players_lamps }

fn run_for(edit visit: Visit, seconds: Size) {
  for _ in 0..seconds * 60 { visit.step() }
}

test "after 40 seconds of Deep blue, free play runs step for step like a sea that was never left" {
  set_time_limit(3m)
  var visit = Visit.new()
  visit.obey(:press(vec2(40, 20)))
  run_for(edit visit, 1)
  visit.obey(:leave)
  run_for(edit visit, 9)
  var never_left = copy visit.free
  expect not never_left.silt.puffs.is_empty()

  visit.change_sea(:challenge(:deep_blue), [])
  run_for(edit visit, 40)
  expect visit.world().score.times_spotted > 0 and visit.world().score.best > 600

  visit.change_sea(:free_play, [])
  score = visit.world().score
  expect (score.unseen, score.best, score.times_spotted) == (600, 600, 0)
  for _ in 0..120 {
    expect visit.world() == never_left
    visit.step()
    never_left.step()
  }
}

test "a change of sea lets go, and the orders that were waiting stay with the sea that was left" {
  var visit = Visit.new()
  visit.change_sea(:challenge(:first_light), [
    :order(:place_lamp(0, true)), :order(:press(vec2(40, 20))),
  ])
  expect visit.free.lamps.count() == 4 and visit.free.hand == Hand {}
  expect visit.attempt == Attempt.new(:first_light)

  free = copy visit.free
  for choice in [Choice.challenge(:first_light), :challenge(:deep_blue), :free_play] {
    visit.obey(:press(vec2(94, 33)))
    expect visit.world().hand.grip != :open

    visit.step()
    visit.change_sea(choice, [
      :order(:tune(Tuning { brightness: 1, green: 2, red: 3 })),
      :order(:cover_sun),
    ])
    expect visit.free == free
    expect visit.attempt == if choice is :challenge(next) { Attempt.new(next) } else { none }
  }
}

// ## Remember and Recall

fn set_by_hand(edit visit: Visit, lamps: Lamps) {
  for socket in 0..12 { visit.obey(:place_lamp(socket, false)) }
  for socket, is_placed in lamps.is_placed { visit.obey(:place_lamp(socket, is_placed)) }
  visit.obey(:tune(lamps.tuning))
}

fn play_to_end(edit visit: Visit) {
  while visit.attempt is some(attempt) and attempt.meter.ending() is none { visit.step() }
}

test "with no setting, Recall does nothing, and doesn't count as touching the lamps" {
  var visit = Visit.new()
  visit.recall()
  expect visit == Visit.new()
}

test "after Remember, the sea runs step for step as if left alone, until instinct takes over" {
  set_time_limit(3m)
  var visit = Visit.new(), left_alone = World.new()
  visit.remember()
  while left_alone.score.times_spotted < 2 {
    expect visit.free.lamps.keeper == :nobody
    visit.step()
    left_alone.step()
    expect visit.free == left_alone
  }

  expect visit.free.lamps.keeper == :instinct
}

test "a Recall that moves no lamp still keeps instinct off, through three sightings" {
  set_time_limit(3m)
  var visit = Visit.new()
  visit.remember()
  visit.recall()
  while visit.free.score.times_spotted < 3 { visit.step() }
  expect visit.free.lamps == players_lamps([7, 8, 10], 58, 72, 22)
}

test "what instinct had set comes back a minute later, as the player's, and the score stands" {
  set_time_limit(3m)
  var visit = Visit.new()
  visit.obey(:trust_instinct(true))
  run_for(edit visit, 10)
  visit.remember()
  Tuning { brightness, green, red } = copy visit.free.lamps.tuning
  run_for(edit visit, 60)
  expect visit.free.lamps.keeper == :instinct and visit.free.lamps.tuning.brightness != brightness

  score = copy visit.free.score
  visit.recall()
  expect visit.free.lamps == players_lamps(all_twelve, brightness, green, red)
  expect visit.free.score == score
}

test "free play's setting, recalled at step 300 of First light, wins at step 1,482" {
  set_time_limit(3m)
  var visit = Visit.new()
  set_by_hand(edit visit, players_lamps(all_twelve, 73, 74, 24))
  visit.remember()
  visit.change_sea(:challenge(:first_light), [])
  run_for(edit visit, 5)
  expect visit.world().lamps == players_lamps([], 50, 50, 50)

  visit.recall()
  play_to_end(edit visit)
  expect visit.world().steps == 1482 and visit.attempt?.meter.ending() == :won(247)

  // A sea that has stopped takes no setting.
  visit.setting = Setting {
    is_placed: [false; 12],
    tuning: Tuning { brightness: 1, green: 2, red: 3 },
  }

  won = copy visit
  visit.recall()
  expect visit == won
}

test "each challenge takes what it allows of a setting, which then comes back whole in free play" {
  ten = players_lamps([1, 2, 4, 5, 6, 8, 9, 10, 11, 12], 30, 57, 14)
  var visit = Visit.new()
  set_by_hand(edit visit, ten)
  visit.remember()
  set_by_hand(edit visit, players_lamps([3], 1, 2, 3))
  free = copy visit.free
  for (challenge, lamps) in [
    (Challenge.first_light, ten),
    (Challenge.moonlight, players_lamps(all_twelve, 30, 57, 14)),
    (Challenge.eight_lamps, players_lamps([1, 2, 4, 5, 6, 8, 9, 10], 30, 57, 14)),
    (Challenge.too_dim, players_lamps(all_twelve, 48, 74, 24)),
    (Challenge.deep_blue, players_lamps(all_twelve, 65, 62, 12)),
  ] {
    visit.change_sea(:challenge(challenge), [])
    visit.recall()
    expect visit.world().lamps == lamps and visit.free == free
  }

  visit.change_sea(:free_play, [])
  visit.recall()
  expect visit.free.lamps == ten
}

test "a Remember or a Recall that's waiting as the sea changes acts on the sea that was left" {
  var visit = Visit.new()
  visit.change_sea(:challenge(:first_light), [])
  visit.change_sea(:free_play, [
    :order(:place_lamp(2, true)), :remember, :order(:place_lamp(4, true)), :recall,
  ])
  expect visit.free.lamps == Lamps {}

  visit.change_sea(:challenge(:first_light), [:recall])
  expect visit.free.lamps == players_lamps([3], 50, 50, 50)
  expect visit.attempt == Attempt.new(:first_light)
}
