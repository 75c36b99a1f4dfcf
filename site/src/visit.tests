import shading { vec2 }
import ./hand { Hand }
import ./lamps { Tuning }

fn run_for(edit visit: Visit, seconds: Size) {
  for _ in 0..seconds * 60 { visit.step() }
}

test "after 40 seconds of Deep blue, free play runs step for step like a sea that was never left" {
  set_time_limit(3m)
  var visit = Visit.new()
  visit.obey(:press(vec2(40, 20)))
  run_for(edit visit, 1)
  visit.obey(:leave)
  run_for(edit visit, 9)
  var never_left = copy visit.free
  expect not never_left.silt.puffs.is_empty()

  visit.change_sea(:challenge(:deep_blue), [])
  run_for(edit visit, 40)
  expect visit.world().score.times_spotted > 0 and visit.world().score.best > 600

  visit.change_sea(:free_play, [])
  score = visit.world().score
  expect (score.unseen, score.best, score.times_spotted) == (600, 600, 0)
  for _ in 0..120 {
    expect visit.world() == never_left
    visit.step()
    never_left.step()
  }
}

test "a change of sea lets go, and the orders that were waiting stay with the sea that was left" {
  var visit = Visit.new()
  visit.change_sea(:challenge(:first_light), [:place_lamp(0, true), :press(vec2(40, 20))])
  expect visit.free.lamps.count() == 4 and visit.free.hand == Hand {}
  expect visit.attempt == Attempt.new(:first_light)

  free = copy visit.free
  for choice in [Choice.challenge(:first_light), :challenge(:deep_blue), :free_play] {
    visit.obey(:press(vec2(94, 33)))
    expect visit.world().hand.grip != :open

    visit.step()
    visit.change_sea(choice, [:tune(Tuning { brightness: 1, green: 2, red: 3 }), :cover_sun])
    expect visit.free == free
    expect visit.attempt == if choice is :challenge(next) { Attempt.new(next) } else { none }
  }
}
