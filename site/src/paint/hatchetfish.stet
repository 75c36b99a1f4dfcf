// The hatchetfish, with its dark back, mirrored flanks and upturned eye.
import gpu
import graphics { RenderPass }
import shading {
  Quad, Rgb, Rgba, Vec2, cos, exp, floor, fract, gray, noise, rgb, saturate, sin, smoothstep, sqrt,
  vec2,
}
import ../body
import ../fish { Fish }
import ./shapes { over }
import ./stage { Stage }

pub fn draw(edit pass: RenderPass, player: Fish, stage: Stage) {
  pass.draw_quads(
    gpu.Buffer.of([player]),
    :alpha,
    fish => quad(fish),
    (pixel, fish) => color_at(pixel.position_2d(), fish, stage),
  )
}

fn quad(fish: Fish) -> Quad {
  Quad.rectangle(fish.from_body(vec2(-3.5, 0.5)), vec2(41 * fish.stretch().abs(), 26), 0)
}

fn color_at(at: Vec2, fish: Fish, stage: Stage) -> Rgba {
  place = fish.to_body(at)

  // The cells inside the body are dark, so it's lit by the water just above it.
  light = stage.light_at(vec2(at.x, fish.at.y - 7)) + gray(0.05)
  skin = flank(place, stage.time).mix(gray(0.01), head_lines(place))
  lit = eye(place - vec2(9.3, -1.7), skin, stage) * light
  over(lit.with_alpha(stage.inside(distance_to_body(place))), fins(place, fish.stroke, light))
}

fn distance_to_body(at: Vec2) -> F32 {
  here = body.thickness_at(at)
  slope =
    vec2(body.thickness_at(at + vec2(0.05, 0)) - here, body.thickness_at(at + vec2(0, 0.05)) - here)
  here * -0.05 / max(slope.length(), 0.0001)
}

// The flank is a row of upright mirrors, each at its own angle, so that glints run along it.
fn flank(at: Vec2, time: F32) -> Rgb {
  roundness = sqrt(saturate(body.thickness_at(at)))
  plates = (at.x + (at.y + 0.8).abs() * 0.22 + at.y * at.y * 0.012) * 0.8
  seam = smoothstep(0, 0.14, fract(plates)) * (1 - fract(plates) * 0.3)
  plating = shading.mix(seam, 0.85, smoothstep(0.3, -0.3, gill_distance(at)))
  angle = noise(vec2(floor(plates) * 0.45 + time * 0.35, at.y * 0.16 - time * 0.1))
  hue = at.x * 0.2 + at.y * 0.33 + angle * 3 + time * 0.3
  sheen = rgb(1.05 + sin(hue) * 0.45, 0.95 + sin(hue + 2.1) * 0.1, 1 + sin(hue + 4.2) * 0.08)
  glint = exp(-(at.y - 0.4 - angle * 2.5).powi(2) * 0.3) * angle * 1.7
  silver = sheen * ((0.05 + roundness.powi(3) * 0.36 + glint) * (0.4 + plating * 0.6))

  // The back is dark and freckled, with a rim of light along its top.
  back = body.back_at(at.x)
  freckles = noise(at * 3.1) * 0.3
  darkness = smoothstep(0.28, 0.62, at.y / min(back, -0.1) + freckles - 0.1)
  rim = exp(max(at.y - back, 0) * -3.2)
  silver.mix(rgb(0.06, 0.025, 0.05), darkness) + rgb(0.9, 0.9, 1) * rim
}

// This is negative on the head, in front of the gill cover.
fn gill_distance(at: Vec2) -> F32 { ((at - vec2(11.5, 0.8)) * vec2(1, 0.95)).length() - 6.3 }

// The edges of the gill cover and the cheek, and the mouth, which slopes steeply down.
fn head_lines(at: Vec2) -> F32 {
  gill = smoothstep(0.3, 0, gill_distance(at).abs()) * 0.75
  cheek = smoothstep(0.2, 0, ((at - vec2(11.8, -0.4)).length() - 4.6).abs())
    * smoothstep(0, 2, at.y) * 0.4
  mouth = shapes.limb(
    at + vec2((at.y - 0.8).powi(2) * 0.07, 0),
    vec2(14.9, -1.6),
    vec2(12.2, 3.3),
    0.3,
    0.06,
  )
  max(max(gill, cheek), smoothstep(0.1, -0.1, mouth))
}

// `at` is measured from the middle of the eye. The pupil sits high, since it's looking up.
fn eye(at: Vec2, skin: Rgb, stage: Stage) -> Rgb {
  streaks = 0.85 + 0.15 * cos(at.y.atan2(at.x) * 17)
  iris = rgb(3, 1.5, 0.9) * (streaks * smoothstep(-3.5, 2, at.y))
  from_pupil = (at - vec2(0.15, -0.45)).length()
  pupil = rgb(0, 0.02, 0.07) * smoothstep(-1, 1, at.y)
  glint = gray(7) * smoothstep(0.42, 0.2, (at - vec2(0.65, -1.1)).length())
  skin
    .mix(gray(0.015), stage.inside(at.length() - 2.6))
    .mix(iris, stage.inside(at.length() - 2.25))
    .mix(pupil + glint, stage.inside(from_pupil - 1.5))
}

fn fins(at: Vec2, stroke: F32, light: Rgb) -> Rgba {
  // The tail beats toward the viewer and away, so it seems to lengthen and shorten.
  tail_place = (at - vec2(-13, 0)) * vec2(-1.05 - 0.13 * sin(stroke * 2), 1)
  fork = 5.8 + 3.6 * smoothstep(0, 0.55, (tail_place.y / max(tail_place.x, 0.1)).abs())
  tail = shapes.fin(tail_place, sin(stroke) * 0.07, 0.62, fork)
  dorsal = shapes.fin(at - vec2(2.5, -3.2), -2.35 + sin(stroke + at.x * 0.5) * 0.04, 0.5, 7.4)
  anal = shapes.fin(at - vec2(-4, 2.2), 2.45 + sin(stroke + at.x * 0.6) * 0.05, 0.42, 6.2)
  (light * rgb(0.8, 0.85, 0.9)).with_alpha(max(tail, max(dorsal, anal)))
}
