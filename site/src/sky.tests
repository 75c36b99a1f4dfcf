const noon: F32 = 85
const midnight: F32 = 205

test "the sun is white at noon, red at dusk, and far brighter than the moon" {
  (high, low, moon) = (Sun.at_time(noon), Sun.at_time(150), Sun.at_time(midnight))
  expect high.light == white and not high.is_moon
  expect low.light.r > 1.4 * low.light.b
  expect moon.is_moon and 0.1 < moon.light.b < 0.2
}

test "the light never jumps, even as the moon takes over from the sun" {
  for tenths in 0..4800 {
    (now, next) = (Sun.at_time(F32(tenths) / 10), Sun.at_time(F32(tenths + 1) / 10))
    expect (now.light.b - next.light.b).abs() < 0.01 and (now.lean - next.lean).abs() < 0.02
  }
}

test "a cloud over the sun dims the whole sea, and one beside it only shades the water below" {
  var sky = Sky { sun: Sun.at_time(noon), clouds: [Sky.new(noon).clouds[0]] }
  expect sky.light_at(14).b < 0.9 and sky.light_at(160).b > 0.99

  sky.clouds[0].at = sky.sun.at
  expect sky.light_at(14).b < 0.5 and sky.light_at(160).b < 0.5
}

test "the clouds keep coming back" {
  var sky = Sky.new(0)
  for second in 0..1000 { sky.step(F32(second), 1) }
  expect sky.clouds.all(cloud => -30 <= cloud.at.x <= 206)
}

test "the sun's rays lean away from the side that it's on" {
  (morning, evening) = (Sun.at_time(40), Sun.at_time(130))
  expect morning.at.x < 88 and morning.lean > 0.4
  expect evening.at.x > 88 and evening.lean < -0.4
}

test "a day and a night take four minutes" {
  expect [F32(169), 171, 239, 241].map(time => Sun.at_time(time).is_moon)
    == [false, true, true, false]
  expect Sun.at_time(240 + noon) == Sun.at_time(noon)
}

fn fly(edit sky: Sky, time: F32) {
  sky.step(time, 1.0 / 60.0)
  sky.move_sent_clouds(1.0 / 60.0)
}

// An order can wait six steps in the inbox, which leaves 114 of the two seconds.
fn expect_cloud_to_arrive(start: F32, xs: [F32]) {
  var sky = Sky.new(start), steps = 0
  for k, x in xs { sky.clouds[k].at.x = x }
  nearest =
    [0, 1, 2].min_by(k => (sky.clouds[k].at - sky.sun.at).length()) else panic("there are clouds")
  var unsent = copy sky
  sky.send_cloud()
  while sky.clouds[nearest].is_sent {
    steps += 1
    expect steps <= 114
    fly(edit sky, start + F32(steps) / 60)
    fly(edit unsent, start + F32(steps) / 60)
  }

  // It's over the sun, or as low as a dragged cloud can go.
  arrived = sky.clouds[nearest]
  expect (arrived.at - vec2(sky.sun.at.x, min(sky.sun.at.y, -3))).length() < 0.51
  for k, cloud in sky.clouds { expect k == nearest or cloud == unsent.clouds[k] }

  // Then it only drifts.
  for step in 1..=60 { fly(edit sky, start + F32(steps + step) / 60) }
  expect (sky.clouds[nearest].at - arrived.at - vec2(arrived.speed, 0)).length() < 0.01
}

test "at any hour, the nearest cloud reaches the sun or moon in two seconds, and drifts on" (
  second: u8,
  across: (u8, u8, u8),
) {
  expect_cloud_to_arrive(F32(second), [across.0, across.1, across.2].map(x => F32(x) * 0.92 - 30))
}

test "a cloud is there in two seconds even if the sun and the moon change places on its way" {
  for change in [F32(170), 240] {
    for steps_before in 0..60 {
      for x in [F32(-30), 88, 205.999] {
        expect_cloud_to_arrive(change - F32(steps_before) / 60, [x, x, x])
      }
    }
  }
}
