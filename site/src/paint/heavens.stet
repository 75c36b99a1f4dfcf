// The air above the sea, with the sun or the moon, the stars and the clouds.
import gpu
import graphics { RenderPass }
import shading {
  Quad, Rgb, Rgba, Vec2, exp, floor, noise, random, rgb, saturate, sin, smoothstep, vec2,
}
import ../sky { Cloud, Sun }
import ./stage { Stage, billows }

pub fn draw_clouds(edit pass: RenderPass, clouds: [Cloud], sun: Sun, stage: Stage) {
  pass.draw_quads(
    gpu.Buffer.of(clouds),
    :alpha,
    cloud => cloud_quad(cloud),
    (pixel, cloud) => cloud_color(pixel.position_2d(), cloud, sun, stage),
  )
}

// This runs from 0 at twilight and all through the night to 1 in the middle of the day.
fn day(sun: Sun) -> F32 {
  if sun.is_moon { 0 } else { smoothstep(0.1, 0.7, sun.elevation) }
}

fn night(sun: Sun) -> F32 {
  if sun.is_moon { smoothstep(0, 0.5, sun.elevation) } else { 0 }
}

// The color of the sun's or the moon's own light.
fn shine(sun: Sun) -> Rgb {
  rgb(1, 0.3, 0.1).mix(rgb(1, 0.85, 0.55), day(sun)).mix(rgb(0.14, 0.19, 0.3), night(sun))
}

fn air_at(y: F32, sun: Sun) -> Rgb {
  high = rgb(0.035, 0.035, 0.14)
    .mix(rgb(0.07, 0.27, 0.85), day(sun))
    .mix(rgb(0.002, 0.005, 0.022), night(sun))
  low = rgb(0.6, 0.19, 0.13)
    .mix(rgb(0.55, 0.85, 1.2), day(sun))
    .mix(rgb(0.012, 0.028, 0.075), night(sun))
  high.mix(low, exp(min(y, 0) * 0.2))
}

pub fn color_at(at: Vec2, sun: Sun, stage: Stage) -> Rgb {
  from_sun = (at - sun.at).length()
  halo = shine(sun) * (exp(from_sun * -0.09) * 0.35 + exp(from_sun * -0.42) * 2.4)
  face = if sun.is_moon {
    rgb(1.5, 1.6, 1.7) * (1.35 - billows((at - sun.at) * 0.8 + vec2(4, 7)) * 1.3)
  } else {
    shine(sun) * 9
  }

  air = air_at(at.y, sun) + halo + stars(at, stage.time) * night(sun)
  air.mix(face, stage.inside(from_sun - 2.4))
}

// Each square of sky has one star somewhere in it, and most are too faint to see.
fn stars(at: Vec2, time: F32) -> Rgb {
  square = (at / 2).map(floor)
  seed = (square.x * 131 + square.y * 7919).to_int_clamped(-1_000_000, 1_000_000)
  star = (square + vec2(random(seed), random(seed + 1)) * 0.7 + vec2(0.15, 0.15)) * 2
  brightness = random(seed + 2).powi(9) * (1.5 + sin(time * 2 + square.x * 5) * 0.6)
  rgb(0.8, 0.9, 1) * (brightness * smoothstep(0.2, 0, (at - star).length()))
}

fn cloud_quad(cloud: Cloud) -> Quad { Quad.rectangle(cloud.at, cloud.size * vec2(2.8, 3.6), 0) }

// A cloud is a lumpy dome with a flat base. This is positive inside it.
fn thickness(offset: Vec2, cloud: Cloud, time: F32) -> F32 {
  dome = offset / cloud.size - vec2(0, 0.4)
  lumps = billows(offset * vec2(0.24, 0.3) + vec2(cloud.size.x * 7 - time * 0.03, time * 0.02))
  1 - vec2(dome.x, max(dome.y * 2.4, dome.y * -0.72)).length() + (lumps - 0.5) * 0.85
}

fn cloud_color(at: Vec2, cloud: Cloud, sun: Sun, stage: Stage) -> Rgba {
  offset = at - cloud.at
  thick = thickness(offset, cloud, stage.time)

  // A part is lit if the cloud gets thinner toward the sun, and thin parts glow in front of it.
  sunward = (sun.at - at) / ((sun.at - at).length() + 4) + vec2(0, -1.3)
  lit = saturate(
    0.5 + (thick - thickness(offset + sunward, cloud, stage.time)) * 1.1 - offset.y * 0.06
  )
  lining = exp(max(thick, 0) * -7) * exp((at - sun.at).length() * -0.14) * 6
  shade = air_at(-3, sun).mix(shine(sun) * 0.4, 0.45) * 0.75
  color =
    shade + shine(sun).mix(shading.gray(shine(sun).r), 0.5 * day(sun)) * (lit * lit * 1.5 + lining)
  color.with_alpha(smoothstep(0, 0.13, thick))
}
