// Which part of the world a window shows.
import shading { Camera2d, clamp, vec2 }
import ./lattice { columns, rows }
import ./sky

// The strip that shows what the eyes receive is this many cells high, and lies below the sea.
pub const strip_height: F32 = 11
pub const height: F32 = sky.height + F32(rows) + strip_height

// The whole height always shows. A narrow window keeps `focus_x` in the middle, as far as it can
// without looking past the sides of the sea.
pub fn frame(aspect: F32, focus_x: F32) -> Camera2d {
  width = height * aspect
  spare = F32(columns) - width
  left = if spare > 0 { clamp(focus_x - width / 2, 0, spare) } else { spare / 2 }
  Camera2d { top_left: vec2(left, -sky.height), size: vec2(width, height) }
}

// How many cells a wide window shows beyond each side of the sea.
pub fn margin(part: Camera2d) -> F32 { max(-part.top_left.x, 0) }

// How far a place is from the sea's nearer side. It's negative beyond that.
pub fn from_side(x: F32) -> F32 { min(x, F32(columns) - x) }

pub type Side = left | right

// The side of the picture that a place is beyond, if it's beyond either.
pub fn side_beyond(part: Camera2d, x: F32) -> Side? {
  if x < part.top_left.x { return :left }
  if x > part.top_left.x + part.size.x { :right } else { none }
}

expect frame(1, 100).top_left == vec2(55.5, -14) and frame(1, 100).size == vec2(89, 89)
expect frame(1, 170).top_left.x == 87 and frame(4, 170).top_left.x == -90
expect margin(frame(1, 100)) == 0 and margin(frame(4, 170)) == 90
expect [F32(-1), 2, 173, 180].map(from_side) == [-1, 2, 3, -4]

expect [F32(55.4), 55.6, 144.4, 144.6].map(x => side_beyond(frame(1, 100), x))
  == [:left, none, none, :right]
