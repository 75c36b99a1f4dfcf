// The water and the three colors of light in it. An Rgb here is an amount of light,
// in which 1 is what enters one column of the sea in one tick at noon.
import shading { Rgb, noise, rgb, vec2 }
import ./lattice { Column, Direction, Row, cell_count, columns, rows }
import ./light { Light }
import ./optics { Cell, Color, Spectrum }
import ./sight { View }
import ./sky { Sky }

pub const packets_at_noon: F32 = 200_000

// The hunters' eyes are at this depth.
pub const eye_row = 56

pub type Sea { pub water: List<Cell>, pub readonly lights: List<Light> }
  // There's one light for each Color, in order.
  claim @lights.size == 3 and every k, light in @lights { Int(light.color) == k }

pub fn Sea.new() -> Sea {
  Sea { water: List.filled(cell_count, Cell {}), lights: Color.all.map(color => Light.new(color)) }
}

pub fn Sea.light(self, color: Color) -> read Light {
  claim result.color == color

  @lights[Int(color)]
}

pub fn Sea.tick(edit self) {
  // Each color goes through the same water, once.
  claim @water == old @water
  claim every k, light in @lights { light.follows(old @lights[k], @water) }

  // Red never overtakes green, or green blue.
  claim every k in 0..2 {
    if old @lights[k].is_fainter(old @lights[k + 1]) {
      @lights[k].is_fainter(@lights[k + 1])
        and if old @lights[k].trails(old @lights[k + 1]) { @lights[k].trails(@lights[k + 1]) }
    }
  } by {
    light.red_stays_behind(old @lights[k], old @lights[k + 1], @lights[k], @lights[k + 1], @water)
  }

  for edit light in @lights { light.tick(@water) }
}

// Each color has had one tick, in the water as it is now, and then has only gained new packets.
pub spec fn has_ticked(before: Sea, after: Sea) -> Bool {
  every k, light in after.lights {
    any ticked: Light {
      ticked.follows(before.lights[k], after.water) and light.adds_to(ticked)
    }
  }
}

// ## Adding light

// It's `before`, with any number of new packets.
pub spec fn Sea.adds_to(self, before: Sea) -> Bool {
  @water == before.water and every k, light in @lights { light.adds_to(before.lights[k]) }
}

fn channel(light: Rgb, color: Color) -> F32 {
  match color {
    :red => light.r
    :green => light.g
    :blue => light.b
  }
}

pub fn Sea.emit(edit self, x: Column, y: Row, direction: Direction, amount: Rgb) {
  claim @adds_to(old self)

  for edit light in @lights {
    count = (channel(amount, light.color) * packets_at_noon).to_int_clamped(0, 10_000_000)
    light.emit(x, y, direction, u32(count))
  }
}

// Light from above comes down in a fan of directions.
const fan: List<Direction> = Direction.all.filter(direction => direction.dy == 1)

fn share_of_fan(direction: Direction, lean: F32) -> F32 {
  upright: F32 = match direction {
    :down => 0.28
    :steep_left | :steep_right => 0.21
    :slant_left | :slant_right => 0.11
    :down_left | :down_right => 0.04
    else => 0
  }

  upright * (1 + lean * F32(direction.dx))
}

pub fn Sea.shine_down(edit self, x: Column, y: Row, amount: Rgb, lean: F32) {
  claim @adds_to(old self)

  for direction in fan {
    @emit(x, y, direction, amount * share_of_fan(direction, lean))
  }
}

pub fn Sea.let_in_daylight(edit self, sky: Sky, time: F32) {
  claim @adds_to(old self)

  for x in 0..columns {
    // The waves gather a little more light into some columns than into others.
    focus = 0.8 + 0.4 * noise(vec2(F32(x) * 0.5, time * 0.4))
    @shine_down(x, 0, sky.light_at(F32(x) + 0.5) * focus, sky.sun.lean)
  }

  for edit light in @lights {
    for direction in fan { let_in_from_side(edit light, direction) }
  }
}

// The sea goes on beyond the cutaway, so slanting daylight comes in at its sides. Without that, the
// sides would be dark enough to make the water next to them look like a bright patch.
fn let_in_from_side(edit light: Light, direction: Direction) {
  claim light.adds_to(old light)

  edge = if direction.dx == 1 { 0 } else { columns - 1 }
  for y in 0..rows - 1 {
    (next_x, next_y) = lattice.neighbor(edge, y, direction) else continue
    if next_x == edge { continue }

    // The water beyond the edge is taken to be like the six columns inside it.
    var nearby = 0
    for k in 1..=6 {
      nearby += light.at(edge + k * direction.dx, next_y, direction)
    }

    light.emit(edge, next_y, direction, u32(nearby / 6))
  }
}

// ## Measuring light

// The packets in a cell that are coming from straight above, or nearly so.
fn Sea.from_above(self, x: Column, y: Row, color: Color) -> Int {
  light = @light(color)
  Int(light.at(x, y, :steep_left)) + light.at(x, y, :down) + light.at(x, y, :steep_right)
}

// How much light `shine_down` would need, to send as much from above as this cell is getting.
pub fn Sea.shining_down_on(self, x: Column, y: Row) -> Rgb {
  share = share_of_fan(:down, 0) + 2 * share_of_fan(:steep_left, 0)
  by_color(color => F32(@from_above(x, y, color))) / (packets_at_noon * share)
}

// The share of each color that goes straight through this many rows of clear water.
pub fn dimming(distance: F32) -> Rgb {
  by_color(
    color => (F32(optics.passage(Cell {}, color).straight) / F32(optics.whole)).pow(distance)
  )
}

fn by_color(amount: fn(Color) -> F32) -> Rgb { rgb(amount(:red), amount(:green), amount(:blue)) }

// An eye gathers light from a few columns on each side, and most from its own.
fn Sea.seen_from(self, x: Column, color: Color) -> u32 {
  claim result == received(@light(color), x)

  var sum = 0
  for offset in -4..=4 {
    sum += @from_above((x + offset).clamp(0, columns - 1), eye_row, color) * (5 - offset.abs())
  }

  u32(sum / 25)
}

pub fn Sea.view(self) -> View {
  claim @is_seen_as(result)

  View { light: List.filled_by(columns, x => Spectrum.by(color => @seen_from(x, color))) }
}

// ## What an eye should receive

// In each column and each color, the view has what an eye receives from that color's packets.
pub spec fn Sea.is_seen_as(self, view: View) -> Bool {
  every light in @lights {
    every x in 0..columns { view.light[x].of(light.color) == received(light, x) }
  }
}

// An average of nine columns, in which the eye's own counts five times and the farthest count once.
spec fn received(light: Light, x: Int) -> Int {
  own = 5 * falling(light, x)
  near = 4 * (falling(light, x - 1) + falling(light, x + 1))
    + 3 * (falling(light, x - 2) + falling(light, x + 2))
  far = 2 * (falling(light, x - 3) + falling(light, x + 3))
    + falling(light, x - 4)
    + falling(light, x + 4)
  (own + near + far) / 25
}

// The packets at the hunters' depth that are going straight down, or steeply. Past a side of the
// sea, the last column stands in.
spec fn falling(light: Light, x: Int) -> Int {
  column = x.clamp(0, columns - 1)
  Int(light.at(column, 56, :steep_left))
    + light.at(column, 56, :down)
    + light.at(column, 56, :steep_right)
}

// If what's falling in every column is at most a tenth above some level, no eye sees a patch,
// whatever other light there is in the sea.
pub proof fn even_light_has_no_patch(sea: Sea, view: View, level: Spectrum, eye: Column) {
  require sea.is_seen_as(view)
  require every color: Color {
    every x in 0..columns { is_near(falling(sea.light(color), x), level.of(color)) }
  }

  claim view.patch_at(eye) is none

  prove every color: Color { view.patch_in(eye, color) is none } by {
    prove every x in 0..columns { is_near(view.light[x].of(color), level.of(color)) } by {
      average_is_near(sea.light(color), level.of(color), x)
    }
  }
}

spec fn is_near(packets: Int, level: Int) -> Bool { level <= packets <= level + level / 10 }

proof fn average_is_near(light: Light, level: Int, x: Column) {
  require every column in 0..columns { is_near(falling(light, column), level) }

  claim is_near(received(light, x), level)
}
