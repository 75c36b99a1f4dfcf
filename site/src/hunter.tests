import ./sea_helpers { blue_view, shadow_at }

const shadowed = shadow_at(60, 30)

// Lets it hunt, at 30 ticks a second, until it finds something.
fn hunt(edit hunter: Hunter, view: View, fish_at: Vec2, seconds: Size) -> Finding {
  for _ in 0..seconds * 30 {
    hunter.step(1.0 / 30.0)
    finding = hunter.look(view, fish_at)
    if finding != :nothing { return finding }
  }

  :nothing
}

test "in even light it patrols to and fro under the fish, and never sees it" {
  var hunter = Hunter.new(30, 5)
  even = blue_view(_ => 50_000)
  for _ in 0..200 {
    expect hunt(edit hunter, even, vec2(75, 24), 1) == :nothing
    expect 18 < hunter.at.x < 158 and hunter.at.y == 56
  }
}

test "it swims into the shadow, lunges at the fish and sinks back" {
  var hunter = Hunter.new(50, 5)
  expect hunt(edit hunter, shadowed, vec2(75, 24), 10) == :spotted
  expect 60 < hunter.at.x < 75

  for _ in 0..120 {
    if hunter.act is :lunging(_) { hunter.step(1.0 / 60.0) }
  }

  expect (hunter.at - vec2(75, 24)).length() < 5 and hunter.act == :sinking
  expect hunter.look(shadowed, vec2(75, 24)) == :nothing

  for _ in 0..600 { hunter.step(1.0 / 60.0) }
  expect hunter.act == :patrolling and hunter.at.y == 56
}

test "it lunges at a shadow that isn't the fish's too" {
  var hunter = Hunter.new(100, -5)
  expect hunt(edit hunter, shadowed, vec2(130, 24), 10) == :fooled
  expect hunter.act is :lunging(_)
}

// What a hunter that keeps still in the shadow, in column 75, finds at its sixtieth look.
fn finding_for(fish_x: F32) -> Finding {
  var hunter = Hunter.new(75.5, 5)
  for _ in 0..59 { expect hunter.look(shadowed, vec2(fish_x, 24)) == :nothing }
  hunter.look(shadowed, vec2(fish_x, 24))
}

test "its range is 20 columns to each side, and not one more" {
  expect finding_for(54.9) == :fooled and finding_for(55) == :spotted
  expect finding_for(95.9) == :spotted and finding_for(96) == :fooled
}

test "it lunges at the fish that it spots, and up at a patch that fools it" {
  for (fish_x, target) in [(F32(60), vec2(60, 27)), (F32(130), vec2(84, 34))] {
    var hunter = Hunter.new(75, 5)
    for _ in 0..60 { _ = hunter.look(shadowed, vec2(fish_x, 24)) }
    expect hunter.act == :lunging(target)
  }
}

test "it slows down to stare at a patch" {
  var calm = Hunter.new(70, 5), wary = Hunter.new(70, 5)
  for _ in 0..59 { _ = wary.look(shadowed, vec2(75, 24)) }
  calm.step(1)
  wary.step(1)
  expect calm.at.x == 75 and 71.5 < wary.at.x < 71.6
}

test "whatever it sees, it stays in the sea, and is soon back on patrol" (
  start: u8,
  is_leftward: Bool,
  scenes: [(u8, u8, u8); 3],
) {
  var hunter = Hunter.new(24 + F32(start) / 2, if is_leftward { -3.4 } else { 3.4 }), ticks_away = 0
  for (from, width, fish) in scenes {
    view = shadow_at(Int(from) % lattice.columns, Int(width) % 32)
    for _ in 0..600 {
      hunter.step(1.0 / 30.0)
      _ = hunter.look(view, vec2(44 + F32(fish) / 3, 12))
      ticks_away = if hunter.act == :patrolling { 0 } else { ticks_away + 1 }
      expect 0 <= hunter.at.x < 176 and 0 < hunter.at.y <= 56 and ticks_away < 15 * 30
    }
  }
}
