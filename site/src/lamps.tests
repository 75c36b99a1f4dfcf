import ./sight { View }
import ./sky { Sky }

const all_placed = [true; 12]

// What the eyes see once the light has settled. The lamps are tuned to hide the fish, and then
// their tuning is changed by `adjust`.
fn view_under(fish: Fish, is_placed: [Bool; 12], time: F32, adjust: fn(Tuning) -> Tuning) -> View {
  var sea = Sea.new()
  sky = Sky.new(time)
  fish.cover(edit sea.water)
  for _ in 0..90 {
    sea.tick()
    sea.let_in_daylight(sky, time)
    Lamps { is_placed, tuning: adjust(Tuning.to_hide(fish, sea)) }.shine(
      fish,
      edit sea,
      sky.sun.lean,
    )
  }

  sea.view()
}

fn patches(view: View) -> List<Int> {
  List.filled_by(lattice.columns, x => x).filter(x => view.patch_at(x) is not none)
}

test "a full row of matched lamps erases the shadow, at any hour or depth" {
  set_time_limit(2m)
  for time in [F32(0), 25, 85, 150, 205] {
    for fish in [Fish { at: vec2(70.3, 12) }, Fish { at: vec2(101, 35.6), facing: -1 }] {
      expect patches(view_under(fish, all_placed, time, tuning => tuning)) == []
    }
  }
}

test "lamps that are too dim, too bright or too red each leave a patch" {
  fish = Fish {}
  dim = view_under(fish, all_placed, 85, tuning => Tuning { ..tuning, brightness: 55 })
  bright = view_under(fish, all_placed, 85, tuning => Tuning { ..tuning, brightness: 90 })
  red = view_under(fish, all_placed, 85, tuning => Tuning { ..tuning, red: 70 })
  expect dim.patch_at(88) == :dark and bright.patch_at(88) == :bright
  expect red.patch_in(88, :red) == :bright and red.patch_in(88, :blue) is none
}

test "missing lamps leave a dark patch under their own end of the fish" {
  front_only = [false, false, false, false, false, true, true, true, true, true, true, true]
  rightward = view_under(Fish {}, front_only, 85, tuning => tuning)
  leftward = view_under(Fish { facing: -1 }, front_only, 85, tuning => tuning)
  expect rightward.patch_at(79) == :dark and rightward.patch_at(97) is none
  expect leftward.patch_at(79) is none and leftward.patch_at(97) == :dark
}

test "a tuning is the nearest one to its own light" (tuning: Tuning) {
  if tuning.brightness > 0 { expect Tuning.nearest_to(tuning.light()) == tuning }
}

test "instinct moves each slider by one at every other tick, and stops at what it wants" {
  var lamps = Lamps { tuning: Tuning { brightness: 50, green: 50, red: 50 }, keeper: :instinct }
  wanted = Tuning { brightness: 52, green: 90, red: 10 }
  for tick in 1..=10 { lamps.follow_instinct(wanted, tick) }
  expect lamps.tuning == Tuning { brightness: 52, green: 55, red: 45 }
}

// The blue packets that the lamps put in each column, in one tick.
fn shone_by(is_placed: [Bool; 12]) -> List<Int> {
  var sea = Sea.new(), shone = List.filled(lattice.columns, 0)
  Lamps { is_placed, tuning: Tuning { brightness: 100, green: 0, red: 0 } }.shine(
    Fish {},
    edit sea,
    0,
  )
  for slot, count in sea.light(:blue).packets {
    shone[slot / lattice.direction_count % lattice.columns] += count
  }

  shone
}

test "a lamp lights just its own length of the belly, and an empty socket lights nothing" {
  expect shone_by([false; 12]).sum() == 0
  for socket in 0..12 {
    var is_placed = [false; 12]
    is_placed[socket] = true
    shone = shone_by(is_placed)

    // The fish's tail is at 73, and each socket is two and a half columns long.
    first = 73 + socket * 5 / 2
    for x, count in shone { expect (count > 0) == (first <= x < first + 3) }

    // That length would get 600,000 at the spine, and the belly is at most ten rows deeper.
    expect 490_000 < shone.sum() < 600_000
  }
}
