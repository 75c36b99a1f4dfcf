import shading { vec2 }

// The fish in these tests is at (88, 24), and faces right unless it says otherwise.
test "the hand finds what's under it" {
  fish = Fish {}
  expect target_at(vec2(88, -5), fish) == :sky and target_at(vec2(88, 70), fish) == :strip
  expect target_at(vec2(92, 23), fish) == :fish and target_at(vec2(92, 40), fish) == :water
  expect target_at(vec2(94, 33), fish) == :socket(8)
  expect target_at(vec2(82, 33), Fish { facing: -1 }) == :socket(8)

  // These are on the tail fin, and the one on its back.
  expect target_at(vec2(70, 23), fish) == :water and target_at(vec2(87, 17), fish) == :water
}

test "a tap places one lamp, and another takes it away" {
  var hand = Hand {}, belly = Lamps { is_placed: [false; 12] }
  hand.press(vec2(94, 33), Fish {}, Sky.new(0), edit belly, :free)
  expect belly.is_placed[8] and belly.is_placed.count(is_placed => is_placed) == 1

  hand.press(vec2(94, 33), Fish {}, Sky.new(0), edit belly, :free)
  expect belly.is_placed == [false; 12]
}

test "one quick stroke fills every socket that it passes, and removes no lamp on the way" {
  var hand = Hand {}, belly = Lamps {}
  hand.press(vec2(74, 24.5), Fish {}, Sky.new(0), edit belly, :free)
  hand.move(vec2(120, 30), Fish {}, edit belly, :free)
  expect belly.is_placed == [true; 12]
}

test "the fish can be led, but not out of its depth" {
  var hand = Hand {}, fish = Fish {}, sky = Sky.new(0), silt = Silt.new(), belly = Lamps {}
  hand.press(vec2(92, 23), fish, sky, edit belly, :free)
  hand.move(vec2(64, 63), fish, edit belly, :free)
  for _ in 0..240 {
    hand.step(1.0 / 60.0, edit fish, edit sky, edit silt)
    fish.step(1.0 / 60.0)
  }

  expect (fish.at - vec2(60, 36)).length() < 2 and silt.puffs.is_empty()
}

test "a press on empty sky calls the nearest cloud, which stays above the water" {
  var hand = Hand {}, fish = Fish {}, sky = Sky.new(0), silt = Silt.new(), belly = Lamps {}
  hand.press(vec2(80, -8), fish, sky, edit belly, :free)
  hand.move(vec2(70, 30), fish, edit belly, :free)
  for _ in 0..120 { hand.step(1.0 / 60.0, edit fish, edit sky, edit silt) }
  expect (sky.clouds[1].at - vec2(70, -3)).length() < 0.1 and sky.clouds[0].at.x == 14
}

// A fish that's up to 43 columns from the middle, and at any stage of a turn.
fn fish_at(across: i8, turn: i8) -> Fish {
  Fish { at: vec2(88 + F32(across) / 3, 24), facing: F32(turn) / 128 }
}

test "a stroke changes just the lamps that the hand passes, however the fish moves meanwhile" (
  first: Socket,
  is_lit: Bool,
  moves: List<(i8, i8, i8)>,
) {
  var hand = Hand {}, belly = Lamps { is_placed: [is_lit; 12] }
  var at = Fish {}.from_body(lamps.socket_place(first))
  hand.press(at, Fish {}, Sky.new(0), edit belly, :free)
  expect belly.is_placed[first] != is_lit

  for (across, turn, reach) in moves {
    (fish, before, from) = (fish_at(across, turn), belly.is_placed, at.x)
    at.x += F32(reach) / 8
    hand.move(at, fish, edit belly, :free)
    for socket in 0..12 {
      x = fish.from_body(lamps.socket_place(socket)).x
      from_path = max(min(from, at.x) - x, x - max(from, at.x))
      if from_path < 0 { expect belly.is_placed[socket] != is_lit }

      // A socket is two and a half columns long.
      if from_path > 1.26 { expect belly.is_placed[socket] == before[socket] }
    }
  }
}

// Two clouds are side by side, and the press is on the right end of the larger one.
test "a press on a cloud takes hold of that one, though another's middle is nearer" {
  var hand = Hand {}, sky = Sky.new(0), belly = Lamps {}
  sky.pull_cloud(2, vec2(38, -7.5), 1.0 / 7.0)
  hand.press(vec2(27, -7.5), Fish {}, sky, edit belly, :free)
  expect hand.grip == :cloud(0, vec2(-13, 0))
}

test "wherever the clouds are, a press that's on any of them holds one that it's on" (
  across: (i8, i8, i8),
) {
  var sky = Sky.new(0), belly = Lamps {}
  for index, x in [across.0, across.1, across.2] {
    sky.pull_cloud(index, vec2(88 + F32(x) / 4, -7), 1.0 / 7.0)
  }

  for x in 40..136 {
    var hand = Hand {}
    at = vec2(F32(x), -7)
    hand.press(at, Fish {}, sky, edit belly, :free)
    :cloud(index, offset) = hand.grip else panic("a press in the sky holds a cloud")
    if sky.clouds.any(cloud => cloud.cover(at) > 0.3) {
      expect sky.clouds[index].cover(at) > 0.3 and offset == sky.clouds[index].at - at
    }
  }
}
