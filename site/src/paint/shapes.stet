// Pieces that the animals are painted from.
import shading { Rgba, Vec2, cos, direction, mix, saturate, smoothstep }

// The distance to a line whose radius changes evenly along it. It's negative inside.
pub fn limb(at: Vec2, start: Vec2, end: Vec2, start_radius: F32, end_radius: F32) -> F32 {
  along = saturate((at - start).dot(end - start) / (end - start).length_squared())
  (at - start.mix(end, along)).length() - mix(start_radius, end_radius, along)
}

// How opaque a fin is. It's a clear fan of rays that spreads to each side of `angle` from (0, 0).
pub fn fin(at: Vec2, angle: F32, spread: F32, length: F32) -> F32 {
  turned = at.rotate(direction(-angle))
  across = turned.y.atan2(turned.x + 0.0001) / spread
  rays = (0.5 + 0.5 * cos(across * 25)).powi(3)
  reach = at.length() / (length * (1 + rays * 0.04 - across * across * 0.12))
  smoothstep(1.06, 0.98, across.abs()) * smoothstep(1, 0.93, reach)
    * (0.32 + rays * 0.35 - reach * 0.24)
}

// One color in front of another.
pub fn over(front: Rgba, back: Rgba) -> Rgba {
  behind = back.a * (1 - front.a)
  alpha = front.a + behind
  ((front.rgb() * front.a + back.rgb() * behind) / max(alpha, 0.0001)).with_alpha(alpha)
}
