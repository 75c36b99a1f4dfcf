// The water. It glows in proportion to the light that's really in each cell.
import shading { Rgb, Vec2, exp, noise, rgb, sin, smoothstep, vec2 }
import ../sky { Sun }
import ./stage { Stage, billows }

// The y of the waves.
pub fn surface_at(x: F32, time: F32) -> F32 {
  sin(x * 0.21 - time * 0.9) * 0.32
    + sin(x * 0.53 + time * 1.3) * 0.14
    + sin(x * 1.1 - time * 2) * 0.05
}

pub fn color_at(at: Vec2, sun: Sun, stage: Stage) -> Rgb {
  depth = max(at.y - surface_at(at.x, stage.time), 0)

  // The waves make the shafts waver near the surface.
  waver = (noise(vec2(at.x * 0.3, at.y * 0.4 - stage.time * 0.7)) - 0.5) * exp(depth * -0.15) * 1.5
  light = stage.light_at(at + vec2(waver, 0))

  haze = 0.8 + billows(at * vec2(0.03, 0.09) + vec2(stage.time * 0.02, 0)) * 0.3
  light * catching(depth) * (haze + shafts(at, sun, stage.time)) + light * ripples(at, depth, stage)
}

// The share of the light that the water turns toward the viewer. The deep has little in it to do
// so.
fn catching(depth: F32) -> Rgb {
  rgb(0.02, 0.05, 0.1)
    + rgb(0.01, 0.42, 0.56) * exp(depth * -0.055)
    + rgb(0.22, 0.26, 0.1) * exp(depth * -0.2)
}

// Sunbeams are too fine for the cells to hold, so they're painted over the light that's there.
fn shafts(at: Vec2, sun: Sun, time: F32) -> F32 {
  angle = (at.x - sun.at.x) / (at.y + 130)
  beams = noise(vec2(angle * 19, time * 0.16)) * noise(vec2(angle * 67, time * 0.37 + 9))
  (beams * beams * 2.4 + 0.3) * exp(at.y * -0.04 - angle * angle * 5) - 0.15
}

// The bright net on the underside of the waves.
fn ripples(at: Vec2, depth: F32, stage: Stage) -> F32 {
  across = vec2(at.x * 0.3, 9 / (depth * 0.25 + 1.2))
  drift = vec2(0.35, 0.25) * stage.time
  net = (1 - (noise(across + drift) - noise(across * 1.4 - drift)).abs()).powi(10)
  net * smoothstep(4.5, 0, depth).powi(2) * 0.6 + exp(depth * -5) * 0.9
}
