fn after_ticks(start: Meter, ticks: Int, is_hidden: Bool, is_sighted: Bool = false) -> Meter {
  var meter = start
  for _ in 0..ticks {
    meter.step(is_hidden, false)
    meter.step(is_hidden, is_sighted)
  }

  meter
}

test "the meter keeps its place while the fish is showing, and a sighting empties it" {
  meter = after_ticks(Meter.new(), 200, true)
  expect meter.level == 200 and after_ticks(meter, 40, false).level == 200
  expect after_ticks(meter, 1, false, is_sighted: true).level == 0
}

test "at 449, a hidden tick wins, unless it has a sighting" {
  meter = Meter { level: 449, steps: 1484 }
  expect meter.ending() is none and after_ticks(meter, 1, false).ending() is none
  expect after_ticks(meter, 1, true).ending() == :won(247)
  expect after_ticks(meter, 1, true, is_sighted: true) == Meter { level: 0, steps: 1486 }
}

test "a win at the very last tick counts, and anything less is a loss" {
  meter = Meter { level: 449, steps: 5398 }
  expect after_ticks(meter, 1, true).ending() == :won(900)
  expect after_ticks(meter, 1, false).ending() == :lost
  expect after_ticks(meter, 1, true, is_sighted: true).ending() == :lost
}

expect [0, 59, 60, 5399, 5400].map(steps => Meter { steps }.seconds_left()) == [90, 90, 89, 1, 0]
