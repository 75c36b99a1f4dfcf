// A jellyfish: a clear bell with a ring of lights, and threads that trail below it.
import gpu
import graphics { RenderPass }
import shading { Quad, Rgb, Vec2, cos, exp, rgb, sin, smoothstep, vec2 }
import ../jellies { Jelly }
import ./stage { Stage }

pub fn draw(edit pass: RenderPass, stage: Stage) {
  pass.draw_quads(
    gpu.Buffer.of(jellies.swarm(stage.time)),
    :add,
    jelly => quad(jelly),
    (pixel, jelly) => color_at(pixel.position_2d(), jelly, stage).opaque(),
  )
}

fn quad(jelly: Jelly) -> Quad {
  Quad.rectangle(jelly.at + vec2(0, jelly.size * 1.3), vec2(5, 7.6) * jelly.size, 0)
}

// This is light to add to the water behind it.
fn color_at(at: Vec2, jelly: Jelly, stage: Stage) -> Rgb {
  offset = (at - jelly.at) / jelly.size
  squeezed = vec2(offset.x * (1.05 + sin(jelly.pulse - offset.y * 1.5) * 0.13), offset.y - 0.3)
  flesh = bell(squeezed) + threads(squeezed, jelly.pulse)
  glow = jelly.color * (0.16 + jelly.flash * 1.5)
  halo = exp(offset.length() * -2) * smoothstep(2.4, 1.2, offset.length()) * 0.5
  (stage.light_at(at) * rgb(0.6, 0.5, 0.45) + glow) * flesh
    + glow * (beads(squeezed, jelly.pulse) + halo)
}

// The bell is brightest where it's seen edge on, and has a dense core.
fn bell(at: Vec2) -> F32 {
  from_middle = (at * vec2(1, 0.95)).length()
  inside = smoothstep(1, 0.95, from_middle) * smoothstep(0.06, 0, at.y - hem(at.x))
  canals = smoothstep(0.7, 1, cos(at.x.atan2(at.y + 1.25) * 17)) * 0.12
  core = exp(((at - vec2(0, -0.42)) * vec2(1, 1.7)).length_squared() * -9) * 0.7
  inside * (0.08 + from_middle.powi(9) * 0.8 + canals + core)
}

fn hem(x: F32) -> F32 { 0.2 * (1 - x * x) }

// A wave of light chases around the hem.
fn beads(at: Vec2, pulse: F32) -> F32 {
  bead = vec2(sin(at.x * 11) / 11, at.y - hem(at.x)).length()
  smoothstep(0.09, 0.02, bead) * smoothstep(1, 0.9, at.x.abs())
    * (3 + sin(at.x * 4 - pulse * 2) * 2)
}

fn threads(at: Vec2, pulse: F32) -> F32 {
  sway = sin(at.y * 1.5 - pulse * 0.6 + at.x * 1.7) * at.y * 0.085
  x = (at.x + sway) * (1 + max(at.y, 0) * 0.1)
  thread = smoothstep(0.33, 0, sin(x * 11).abs()) * smoothstep(0.95, 0.88, x.abs())
  thread * smoothstep(0, 0.1, at.y - hem(at.x)) * smoothstep(4.6 - x.abs() * 1.8, 0, at.y) * 0.4
}
