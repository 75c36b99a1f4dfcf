// The outline of the hatchetfish. Its shadow and its picture are both made from this, so they
// agree. Places are in cells from the middle of a fish that faces right. Its fins are clear, and
// are left out.
import shading { Vec2, smoothstep, sqrt }

pub const half_length: F32 = 15

// How far the body would reach above and below its spine, if the nose weren't rounded off.
fn height(x: F32) -> F32 { 0.9 + 4.7 * smoothstep(-15, 4, x) }

fn depth(x: F32) -> F32 {
  1 + 3 * smoothstep(-15, -4, x) + 5.6 * smoothstep(-5.5, 2, x)
}

// This is 1 along most of the body, and falls to 0 at the nose and at the root of the tail.
fn fullness(x: F32) -> F32 { 1 - max((x - 4) / 11, 0).powi(3) - max(-14 - x, 0).powi(2) }

pub fn back_at(x: F32) -> F32 { -height(x) * sqrt(max(fullness(x), 0)) }

pub fn belly_at(x: F32) -> F32 { depth(x) * sqrt(max(fullness(x), 0)) }

// This is 1 on the spine, 0 on the outline and negative outside.
pub fn thickness_at(at: Vec2) -> F32 {
  fullness(at.x) - (at.y / (if at.y < 0 { height(at.x) } else { depth(at.x) })).powi(2)
}

// `facing` goes from 1 for right to -1 for left in a turn. Even head on, a body has some width.
pub fn stretch(facing: F32) -> F32 {
  if facing < 0 { min(facing, -0.12) } else { max(facing, 0.12) }
}

test "the back and the belly lie on the outline, and meet at both ends" {
  for k in -14..=14 {
    x = F32(k)
    expect thickness_at(shading.vec2(x, back_at(x))).abs() < 0.001
    expect thickness_at(shading.vec2(x, belly_at(x))).abs() < 0.001
  }

  expect belly_at(half_length) == 0 and belly_at(-half_length) == 0
}
