import ./sight

test "a flash sends light up, down and to both sides" {
  var sea = Sea.new()
  Jelly { at: vec2(80.5, 30.5), size: 2, color: rgb(0, 0, 1), pulse: 0, flash: 1 }.shine(edit sea)
  for _ in 0..10 { sea.tick() }
  blue = sea.lights[2]
  expect blue.at(80, 20, :up) > 10_000 and blue.at(80, 40, :down) > 10_000
  expect blue.at(70, 30, :left) > 10_000 and blue.at(90, 30, :right) > 10_000
  expect sea.lights[0].emitted == 0
}

test "every jelly flashes, but never for as long as a hunter's patience" {
  for k in 0..3 {
    var lit_ticks = 0, longest = 0
    for tick in 0..3000 {
      lit_ticks = if swarm(F32(tick) / 30)[k].flash > 0 { lit_ticks + 1 } else { 0 }
      longest = max(longest, lit_ticks)
    }

    expect 30 < longest < sight.patience
  }
}

fn emitted_at(flash: F32) -> Int {
  var sea = Sea.new()
  Jelly { at: vec2(80.5, 30.5), size: 2, color: rgb(0, 0, 1), pulse: 0, flash }.shine(edit sea)
  sea.light(:blue).emitted
}

test "a flash that's half as strong sends out half as many packets" {
  expect emitted_at(0) == 0 and emitted_at(0.5) > 100_000
  expect (emitted_at(1) - 2 * emitted_at(0.5)).abs() < 500
}
