// Things that only decorate the sea: a far-off school of hatchetfish, and falling marine snow.
// They're lit by the light in the cells, but do nothing to it.
import gpu
import graphics { RenderPass }
import shading { Quad, Rgba, Vec2, cos, gray, modulo, random, rgb, sin, smoothstep, vec2 }
import ../body
import ../lattice { columns, rows }
import ./stage { Stage }

// `scale` is its size next to the player's fish, and is negative across if it faces left.
data Cousin { at: Vec2, scale: Vec2 }

// The school follows one looping path, and each fish has its own place along it.
fn cousin(k: Int, time: F32) -> Cousin {
  along = time * 0.028 + 0.9 - random(k) * 0.55 + F32(k % 2) * 3.3
  size = 0.045 + F32(k) * 0.0016
  drift = vec2(sin(time * 0.4 + F32(k)), sin(time * 0.27 + F32(k) * 3) * 0.6)
  Cousin {
    at: vec2(88 + sin(along) * 72, 22 + sin(along * 2.3) * 7 + random(k + 100) * 12) + drift,
    scale: vec2(body.stretch(shading.clamp(cos(along) * 30, -1, 1)), 1) * size,
  }
}

// Smaller ones are farther away, and fade into the water.
fn Cousin.color_at(self, at: Vec2, stage: Stage) -> Rgba {
  place = (at - @at) / @scale
  trunk = smoothstep(-0.35, 0.35, body.thickness_at(place))
  tail = smoothstep(0.8, -0.8, place.y.abs() + (place.x + 13) * 0.6) * smoothstep(-21, -18, place.x)
    * 0.6
  lamps = smoothstep(2.2, 0.6, (place.y - body.belly_at(place.x) + 0.8).abs())
    * (0.6 + 0.4 * cos(place.x * 1.3))
  color = stage.light_at(@at) * (rgb(0.004, 0.02, 0.05) + rgb(0.3, 0.8, 1) * (lamps * trunk))
  color.with_alpha(max(trunk, tail) * @scale.y * 5)
}

pub fn draw_school(edit pass: RenderPass, stage: Stage) {
  pass.draw_quads(
    gpu.Buffer.of(List.filled_by(44, k => cousin(k, stage.time))),
    :alpha,
    fish => Quad.square(fish.at, fish.scale.y * 22),
    (pixel, fish) => fish.color_at(pixel.position_2d(), stage),
  )
}

data Flake { at: Vec2, radius: F32 }

// Larger flakes are nearer, so they seem to move faster.
fn flake(k: Int, time: F32) -> Flake {
  nearness = random(k * 3).powi(5)
  travel = vec2(0.3 * time + sin(time * 0.3 + F32(k)) * 1.5, 0.35 * time) * (0.5 + nearness * 1.5)
  start = vec2(random(k * 3 + 1) * F32(columns), random(k * 3 + 2) * F32(rows))
  Flake {
    at: vec2(modulo(start.x + travel.x, F32(columns)), modulo(start.y + travel.y, F32(rows))),
    radius: 0.1 + nearness * 0.17,
  }
}

fn Flake.color_at(self, at: Vec2, stage: Stage) -> Rgba {
  shape = smoothstep(@radius, 0, (at - @at).length()) * smoothstep(1, 6, at.y)
  (stage.light_at(@at) + gray(0.01)).with_alpha(shape * 0.42)
}

pub fn draw_snow(edit pass: RenderPass, stage: Stage) {
  pass.draw_quads(
    gpu.Buffer.of(List.filled_by(700, k => flake(k, stage.time))),
    :add,
    speck => Quad.square(speck.at, speck.radius),
    (pixel, speck) => speck.color_at(pixel.position_2d(), stage),
  )
}
