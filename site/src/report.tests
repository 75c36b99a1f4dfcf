import shading { random, vec2 }
import ./sea_helpers { blue_view }
import ./tally { has_patch_under }

expect clock(7) == "0:07" and clock(754) == "12:34"
expect stopwatch(247) == "24.7 s" and stopwatch(310) == "31.0 s"

fn advice_for(brightness: lamps.Percent, red: lamps.Percent, missing: Int) -> Advice {
  var is_placed = [true; 12]
  for socket in 0..missing { is_placed[socket] = false }
  wanted = Tuning { brightness: 70, green: 70, red: 20 }
  advise(Lamps { is_placed, tuning: Tuning { brightness, green: 70, red } }, wanted)
}

test "the advice names the worst fault first" {
  expect advice_for(30, 90, 3) == :place_lamps
  expect advice_for(30, 90, 2) == :too_dim and advice_for(90, 90, 2) == :too_bright
  expect advice_for(70, 90, 2) == :wrong_color
  expect advice_for(70, 20, 2) == :place_lamps and advice_for(70, 20, 0) == :uneven_light
}

test "the advice allows a twentieth in the brightness, and five points in each color" {
  wanted = Tuning { brightness: 80, green: 70, red: 20 }
  for (tuning, advice) in [
    (Tuning { ..wanted, brightness: 75 }, Advice.too_dim),
    (Tuning { ..wanted, brightness: 85 }, Advice.too_bright),
    (Tuning { ..wanted, green: 64 }, Advice.wrong_color),
    (Tuning { ..wanted, red: 26 }, Advice.wrong_color),
    (Tuning { brightness: 76, green: 65, red: 25 }, Advice.uneven_light),
    (Tuning { brightness: 84, green: 75, red: 15 }, Advice.uneven_light),
  ] {
    expect advise(Lamps { is_placed: [true; 12], tuning }, wanted) == advice
  }
}

test "each wide patch gets one label, at its middle" {
  view = blue_view(x => match x {
    20..=39 | 150..=153 => 0
    100..=111 => 90_000
    else => 50_000
  })

  expect telltales(view) == [
    Telltale { patch: :dark, x: 30, columns: 20 },
    Telltale { patch: :bright, x: 106, columns: 12 },
  ]
}

test "a patch needs ten columns for a label" {
  view = blue_view(x => if x is 40..=48 | 120..=129 { 0 } else { 50_000 })
  expect telltales(view) == [Telltale { patch: :dark, x: 125, columns: 10 }]
}

test "in eight minutes of instinct, the verdict changes under 100 times, with two sightings" {
  set_time_limit(6m)
  var world = World.new(), status = Status.showing, changes = 0, sightings = List<Int>()
  world.obey(:trust_instinct(true))
  for step in 1..=480 * steps_per_second {
    world.step()
    report = Report.of(world, world.score)
    if report.status != status { (status, changes) = (report.status, changes + 1) }
    if report.times_spotted > sightings.size { sightings.push(step) }
  }

  // Those are at 41 and 316 seconds.
  expect sightings == [2464, 19_000]
  expect changes < 100
}

// Instinct keeps the fish on the edge of showing, while the hand disturbs it every three seconds.
fn step_in_play(edit world: World, step: Int, seed: Int) {
  at = vec2(random(seed + step) * 100 + 38, random(seed + step + 1) * 54 - 14)
  match step % 180 {
    0 => world.obey(:trust_instinct(true))
    150 => world.obey(:press(at))
    156 => world.obey(:point(at))
    162 => world.obey(:leave)
    else => {}
  }

  world.step()
}

test "in any play, a verdict lasts ten ticks, and ten ticks under a patch are never called hidden" {
  set_time_limit(3m)
  seed = each(0..4) * 10_000
  var world = World.new(), was_hidden = false, changes = 0, steps_unchanged = 0, ticks_exposed = 0
  for step in 0..25 * steps_per_second {
    step_in_play(edit world, step, seed)
    report = Report.of(world, world.score)

    // The advice goes on beneath a sighting.
    is_hidden = report.advice == :hidden
    expect report.status == :spotted or is_hidden == (report.status == :hidden)

    // There are two steps to a tick.
    steps_unchanged += 1
    if is_hidden != was_hidden {
      expect steps_unchanged >= 20
      (was_hidden, changes, steps_unchanged) = (is_hidden, changes + 1, 0)
    }

    if step % 2 == 1 {
      ticks_exposed = if has_patch_under(world.view, world.fish.at.x) {
        ticks_exposed + 1
      } else {
        0
      }
    }

    if ticks_exposed >= 10 { expect not is_hidden }
  }

  expect changes >= 2
}

test "in a challenge, the report has the attempt's lamps and meter, and free play's score" {
  var visit = Visit.new()
  for _ in 0..60 { visit.step() }
  expect Report.of_visit(visit, 5) == Report.of(visit.free, visit.free.score, 5)

  visit.change_sea(:challenge(:moonlight), [])
  for _ in 0..180 { visit.step() }
  report = Report.of_visit(visit, 0)
  expect (report.seconds_unseen, report.best_seconds) == (1, 1)
  expect report.lamps.count() == 12 and report.sun.is_moon and report.limits == :tuning
  expect report.progress?.meter.seconds_left() == 87
}

test "a preview has the sliders and the setting that the visit then comes to have" {
  var visit = Visit.new(), report = Report.of_visit(visit, 0)
  for request in [
    Request.recall,
    :order(:tune(Tuning { brightness: 1, green: 2, red: 3 })),
    :remember,
    :order(:tune(Tuning { brightness: 4, green: 5, red: 6 })),
    :recall,
  ] {
    report.preview(request)
    visit.carry_out(request)
    expect report.lamps.tuning == visit.free.lamps.tuning and report.setting == visit.setting
  }
}
