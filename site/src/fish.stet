// The hatchetfish: where it swims, and the cells that its body fills.
import math
import shading { Vec2, clamp, mix, random, saturate, vec2 }
import ./body
import ./lattice
import ./optics { Cell }

const cruising_speed: F32 = 1.5
const darting_speed: F32 = 34

// It keeps clear of the surface, the hunters and the sides of the sea.
fn within_bounds(at: Vec2) -> Vec2 { at.max(vec2(44, 12)).min(vec2(132, 36)) }

pub type Mood = cruising | darting

// `facing` is 1 for right and -1 for left, and passes between them in a turn. `stroke` is the angle
// that the tail has reached in its beat, and `trips` counts the goals that it has chosen.
pub data Fish {
  at: Vec2 = vec2(88, 24),
  velocity: Vec2 = Vec2.zero(),
  goal: Vec2 = vec2(112, 25),
  facing: F32 = 1,
  stroke: F32 = 0,
  trips: Int = 0,
  mood: Mood = :cruising,
}

// A calmed fish stops cruising, but still darts.
pub fn Fish.step(edit self, seconds: F32, is_calmed: Bool = false) {
  to_goal = @goal - @at
  speed: F32 = match @mood {
    :cruising => if is_calmed { 0 } else { cruising_speed }
    :darting => min(to_goal.length() * 1.8, darting_speed)
  }

  wanted_velocity = to_goal.normalize_or_zero() * speed
  @velocity = @velocity.mix(wanted_velocity, seconds * 7)
  @at += @velocity * seconds
  @stroke = shading.modulo(@stroke + (3.5 + @velocity.length() * 0.7) * seconds, math.tau)

  heading = if to_goal.x.abs() > 3 { to_goal.x } else { @facing }
  @facing = clamp(@facing + (if heading < 0 { -3.5 } else { 3.5 }) * seconds, -1, 1)
  if to_goal.length() < 1 { @choose_goal() }
}

// It swims to and fro across the middle of the sea, and changes its depth as it goes.
fn Fish.choose_goal(edit self) {
  @trips += 1
  @mood = :cruising
  side: F32 = if @at.x < 88 { 1 } else { -1 }
  @goal = vec2(88 + side * mix(14, 30, random(@trips * 2)), mix(17, 31, random(@trips * 2 + 1)))
}

// It darts away from the hunter, unless there's no room on that side.
pub fn Fish.flee(edit self, hunter_x: F32) {
  is_leftward = @at.x > 104 or (@at.x > 72 and hunter_x > @at.x)
  @dart_to(@at + vec2(if is_leftward { -32 } else { 32 }, -3))
}

pub fn Fish.dart_to(edit self, place: Vec2) { (@goal, @mood) = (within_bounds(place), :darting) }

// ## Its body

pub fn Fish.stretch(self) -> F32 { body.stretch(@facing) }

// Where a place in the sea is on the body, as body.stet measures it.
pub fn Fish.to_body(self, at: Vec2) -> Vec2 { (at - @at) / vec2(@stretch(), 1) }

pub fn Fish.from_body(self, at: Vec2) -> Vec2 { @at + at * vec2(@stretch(), 1) }

// How much of the cell that begins at `start` lies between two places, in either order.
pub fn overlap(start: Int, from: F32, to: F32) -> F32 {
  saturate(min(max(from, to), F32(start) + 1) - max(min(from, to), F32(start)))
}

// Marks the cells that the body fills, and clears all the others.
pub fn Fish.cover(self, edit water: List<Cell>) {
  for edit cell in water { cell.cover = 0 }

  reach = body.half_length * @stretch().abs()
  for x in lattice.column_at(@at.x - reach)..=lattice.column_at(@at.x + reach) {
    along = @to_body(vec2(F32(x) + 0.5, 0)).x
    (top, bottom) = (@at.y + body.back_at(along), @at.y + body.belly_at(along))
    for y in lattice.row_at(top)..=lattice.row_at(bottom) {
      water[lattice.cell_at(x, y)].cover =
        u8((overlap(y, top, bottom) * 255).to_int_clamped(0, 255))
    }
  }
}
