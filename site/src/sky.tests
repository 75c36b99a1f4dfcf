const noon: F32 = 85
const midnight: F32 = 205

test "the sun is white at noon, red at dusk, and far brighter than the moon" {
  (high, low, moon) = (Sun.at_time(noon), Sun.at_time(150), Sun.at_time(midnight))
  expect high.light == white and not high.is_moon
  expect low.light.r > 1.4 * low.light.b
  expect moon.is_moon and 0.1 < moon.light.b < 0.2
}

test "the light never jumps, even as the moon takes over from the sun" {
  for tenths in 0..4800 {
    (now, next) = (Sun.at_time(F32(tenths) / 10), Sun.at_time(F32(tenths + 1) / 10))
    expect (now.light.b - next.light.b).abs() < 0.01 and (now.lean - next.lean).abs() < 0.02
  }
}

test "a cloud over the sun dims the whole sea, and one beside it only shades the water below" {
  var sky = Sky { sun: Sun.at_time(noon), clouds: [Sky.new(noon).clouds[0]] }
  expect sky.light_at(14).b < 0.9 and sky.light_at(160).b > 0.99

  sky.clouds[0].at = sky.sun.at
  expect sky.light_at(14).b < 0.5 and sky.light_at(160).b < 0.5
}

test "the clouds keep coming back" {
  var sky = Sky.new(0)
  for second in 0..1000 { sky.step(F32(second), 1) }
  expect sky.clouds.all(cloud => -30 <= cloud.at.x <= 206)
}

test "the sun's rays lean away from the side that it's on" {
  (morning, evening) = (Sun.at_time(40), Sun.at_time(130))
  expect morning.at.x < 88 and morning.lean > 0.4
  expect evening.at.x > 88 and evening.lean < -0.4
}

test "a day and a night take four minutes" {
  expect [F32(169), 171, 239, 241].map(time => Sun.at_time(time).is_moon)
    == [false, true, true, false]
  expect Sun.at_time(240 + noon) == Sun.at_time(noon)
}
