// Silt. Each puff is lit by the light in its cell, so a cloud of them is bright on top and shades
// its own underside.
import gpu
import graphics { RenderPass }
import shading { Quad, Rgba, Vec2, gray, noise, rgb, smoothstep, vec2 }
import ../silt { Puff }
import ./stage { Stage }

pub fn draw(edit pass: RenderPass, puffs: [Puff], stage: Stage) {
  pass.draw_quads(
    gpu.Buffer.of(puffs),
    :alpha,
    puff => quad(puff),
    (pixel, puff) => color_at(pixel.position_2d(), puff, stage),
  )
}

fn radius(puff: Puff) -> F32 { 1.5 + puff.grain * 1.2 + min(puff.age * 0.2, 1.6) }

fn quad(puff: Puff) -> Quad { Quad.square(puff.at, radius(puff)) }

fn color_at(at: Vec2, puff: Puff, stage: Stage) -> Rgba {
  offset = (at - puff.at) / radius(puff)
  wisps = noise(offset * 2.2 + vec2(puff.grain * 90, puff.age * 0.2))
  cloud = smoothstep(1, 0, offset.length()) * (0.25 + wisps) * 0.3 / radius(puff)
  speck = stage.inside((at - puff.at).length() - 0.07) * 0.5

  // The tops of the puffs catch more light than their undersides, which gives the cloud some shape.
  light = stage.light_at(at) * rgb(1.3, 0.95, 0.6) * (1 - offset.y * 0.7 + speck * 2) + gray(0.004)
  light.with_alpha((cloud + speck) * puff.strength() * smoothstep(0, 1, at.y))
}
