import shading { Vec2, vec2 }
import ./lamps { Lamps, Tuning }
import ./order { Order }
import ./sea_helpers { all_twelve, players_lamps }
import ./world { World }

const tuning = Tuning { brightness: 73, green: 74, red: 24 }

fn sea_with(limits: Limits, is_lit: Bool) -> World {
  World.new(lamps: Lamps { is_placed: [is_lit; 12], tuning, keeper: :player }, limits: limits)
}

// Lamps are numbered from the tail, from 1 to 12.
fn place_of(world: World, lamp: Int) -> Vec2 { world.fish.from_body(lamps.socket_place(lamp - 1)) }

fn lit(world: World) -> List<Int> { all_twelve.filter(lamp => world.lamps.is_placed[lamp - 1]) }

fn stroke(edit world: World, from: Int, to: Int) {
  world.obey(:press(place_of(world, from)))
  world.obey(:point(place_of(world, to)))
  world.obey(:let_go)
}

test "a stroke from socket 12 to socket 1 leaves lamps 5 to 12, and a ninth has to wait for room" {
  var world = sea_with(:eight_lamps, false)
  stroke(edit world, 12, 1)
  expect lit(world) == [5, 6, 7, 8, 9, 10, 11, 12]

  world.obey(:place_lamp(0, true))
  expect lit(world) == [5, 6, 7, 8, 9, 10, 11, 12]

  world.obey(:place_lamp(11, false))
  world.obey(:place_lamp(0, true))
  expect lit(world) == [1, 5, 6, 7, 8, 9, 10, 11]
}

test "any stroke places the first eight lamps that it passes, whichever way the fish faces" {
  var world = sea_with(:eight_lamps, false)
  for facing in [F32(1), -1] {
    while world.fish.facing != facing {
      world.obey(:leave)
      world.step()
    }

    for from in 1..=12 {
      for to in 1..=12 {
        for socket in 0..12 { world.obey(:place_lamp(socket, false)) }
        stroke(edit world, from, to)
        passed = List.filled_by(min((to - from).abs() + 1, 8), k => if to < from {
          from - k
        } else {
          from + k
        })

        expect lit(world) == passed.sorted()
      }
    }
  }
}

test "a stroke that begins with a refused lamp removes none" {
  var world = sea_with(:eight_lamps, false)
  stroke(edit world, 12, 1)
  stroke(edit world, 1, 12)
  expect lit(world) == [5, 6, 7, 8, 9, 10, 11, 12]
}

fn set_lamps(numbers: [Int]) -> Order { :set_lamps(players_lamps(numbers, 30, 57, 14).setting()) }

test "any setting replaces any lamps, and where there are only eight, it gets those nearest the tail" {
  (limits, most) = each((Limits.free, 12), (Limits.lamps, 12), (Limits.eight_lamps, 8))
  var world = sea_with(limits, false)
  for bits in 0..4096 {
    numbers = all_twelve.filter(lamp => (bits >> (lamp - 1)) & 1 == 1)
    world.obey(set_lamps([5, 6, 7, 8, 9, 10, 11, 12]))
    world.obey(:tune(tuning))
    world.obey(set_lamps(numbers))
    expect lit(world) == numbers[..min(numbers.size, most)]
    expect world.lamps.tuning == Tuning { brightness: 30, green: 57, red: 14 }
  }
}

test "where lamps may only be tuned, a setting moves the sliders and leaves all twelve" {
  var world = sea_with(:tuning, true)
  world.obey(set_lamps([7, 8, 10]))
  expect lit(world).size == 12
  expect world.lamps.tuning == Tuning { brightness: 30, green: 57, red: 14 }
}

type Deed = place | stroke | tune | set_lamps | trust | pour | drag_cloud | send_cloud | drag_fish

fn orders_for(deed: Deed, world: World) -> List<Order> {
  match deed {
    :place => [:place_lamp(3, not world.lamps.is_placed[3])]
    :stroke => [:press(place_of(world, 4)), :point(place_of(world, 10))]
    :tune => [:tune(Tuning { brightness: 1, green: 2, red: 3 })]
    :set_lamps => [set_lamps([2, 3])]
    :trust => [:trust_instinct(true)]
    :pour => [:press(vec2(40, 20))]
    :drag_cloud => [:press(vec2(112, -6.5)), :point(vec2(70, -8))]
    :send_cloud => [:cover_sun]
    :drag_fish => [:press(vec2(92, 23)), :point(vec2(92, 60))]
  }
}

fn after(start: World, orders: [Order]) -> World {
  var world = copy start
  for order in orders { world.obey(order) }
  for _ in 0..6 { world.step() }
  world
}

fn is_same_sea(a: World, b: World) -> Bool {
  (a.lamps, a.fish, a.focus_x) == (b.lamps, b.fish, b.focus_x)
    and a.sky == b.sky
    and a.silt == b.silt
    and a.sea == b.sea
}

// A stroke along the belly drags the fish, where that's all that the hand may do.
test "just what the limits allow has any effect" {
  (limits, allowed): (Limits, List<Deed>) = each(
    (Limits.free, Deed.all.map(deed => deed)),
    (:lamps, [:place, :stroke, :tune, :set_lamps]),
    (:eight_lamps, [:place, :stroke, :tune, :set_lamps]),
    (:tuning, [:tune, :set_lamps]),
    (:clouds, [:drag_cloud, :send_cloud]),
    (:fish, [:stroke, :drag_fish]),
  )

  start = sea_with(limits, not limits.may_place)
  untouched = after(start, [])
  expect Deed.all.filter(deed => not is_same_sea(after(start, orders_for(deed, start)), untouched))
    == allowed
}

test "where only the fish may be dragged, a press on its belly takes hold of it" {
  var world = sea_with(:fish, true)
  world.obey(:press(place_of(world, 9)))
  expect world.pointed_at() == :fish

  world.obey(:point(place_of(world, 9) + vec2(-20, 10)))
  for _ in 0..240 { world.step() }
  expect (world.fish.at - vec2(68, 34)).length() < 2 and lit(world).size == 12
}

test "the fish only waits under a pointer that could place a lamp or drag it" {
  for limits in Limits.all {
    start = sea_with(limits, false)
    for at in [vec2(92, 23), place_of(start, 9)] {
      has_waited = after(start, [:point(at)]).fish.at == start.fish.at
      expect has_waited == (limits is not :tuning | :clouds)
    }
  }
}
