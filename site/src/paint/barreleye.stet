// A hunter. Like a barreleye, it looks up through a clear dome, with eyes that are shaped like
// tubes.
import gpu
import graphics { RenderPass }
import shading {
  Quad, Rgb, Rgba, Vec2, direction, exp, fract, gray, mix, rgb, saturate, sin, smoothstep, sqrt,
  vec2,
}
import ../body
import ../hunter { Hunter }
import ./shapes { limb, over }
import ./stage { Stage }

data Pose { eye: Vec2, stretch: F32, pitch: F32, gape: F32, stroke: F32, alertness: F32 }

pub fn draw(edit pass: RenderPass, hunters: [Hunter], stage: Stage) {
  poses = gpu.Buffer.of(hunters.map(hunter => Pose.of(hunter)))
  pass.draw_quads(
    poses,
    :add,
    pose => pose.gaze_quad(),
    (pixel, pose) => pose.gaze_at(pixel.position_2d(), stage),
  )
  pass.draw_quads(
    poses,
    :alpha,
    pose => pose.quad(),
    (pixel, pose) => pose.color_at(pixel.position_2d(), stage),
  )
}

fn Pose.of(hunter: Hunter) -> Pose {
  Pose {
    eye: hunter.at,
    stretch: body.stretch(hunter.facing),
    pitch: hunter.pitch,
    gape: hunter.gape,
    stroke: hunter.stroke,
    alertness: hunter.alertness(),
  }
}

fn Pose.quad(self) -> Quad {
  forward = direction(-@pitch) * vec2(@stretch, 1)
  down = direction(-@pitch).perpendicular() * vec2(@stretch, 1)
  Quad { center: @eye - forward * 10 + down * 2, across: forward * 19, down: down * 9 }
}

// The eyes go from green to red as it grows sure.
fn Pose.eye_color(self) -> Rgb {
  rgb(0.25, 1.7, 0.3).mix(rgb(3.2, 0.3, 0.03), sqrt(@alertness))
}

fn Pose.color_at(self, at: Vec2, stage: Stage) -> Rgba {
  // `place` is measured from the eye of a hunter that faces right, with its swimming taken out.
  straight = ((at - @eye) / vec2(@stretch, 1)).rotate(direction(@pitch))
  place =
    straight + vec2(0, sin(@stroke + straight.x * 0.22) * max(-straight.x - 4, 0).powi(2) * 0.0022)
  light = stage.light_at(at) * 0.8 + rgb(0.1, 0.11, 0.13)
  fin_color = light * rgb(0.4, 0.45, 0.6)
  flipper = shapes.fin(place - vec2(-3.5, 3.6), 2.85 + sin(@stroke) * 0.16, 0.34, 7.5)
  animal = over(
    over(fin_color.with_alpha(flipper), trunk(place, light, stage)),
    over(jaws(place, @gape, light, stage), fin_color.with_alpha(back_fins(place))),
  )

  over(over(dome(place, light, stage), eyes(place, @eye_color(), stage)), animal)
}

fn trunk(at: Vec2, light: Rgb, stage: Stage) -> Rgba {
  off_spine = at.y - 2.7
  girth = 0.75 + 2.6 * smoothstep(-23, -6, at.x)
  snout = limb(at, vec2(-3, 2.3), vec2(5.2, 2), 1.9, 0.6)
  barrel = max((vec2(max(at.x + 4, 0) * 0.75, off_spine)).length() - girth, -21.5 - at.x)
  distance = min(barrel, snout)

  // The scales are the lower right edges of circles, in staggered rows.
  scale = vec2(fract(at.x * 0.62 + shading.floor(at.y * 0.8) * 0.5), fract(at.y * 0.8))
  scales = smoothstep(0.95, 0.45, (scale - vec2(0.85, 0.5)).length()) * smoothstep(-2.5, -4.5, at.x)
  top_light = smoothstep(0.9, -1, off_spine / girth)
  rim = exp(min(distance, 0) * 3.5) * (0.1 + top_light * 0.7)
  skin = rgb(0.1, 0.075, 0.11) * (0.12 + top_light * (0.55 + scales * 1.1))
  (light * (skin + rgb(0.5, 0.7, 0.9) * rim)).with_alpha(stage.inside(distance))
}

fn back_fins(at: Vec2) -> F32 {
  tail_place = at - vec2(-20, 2.7)
  fork = 4.8 + 2.8 * smoothstep(0, 0.6, (tail_place.y / max(-tail_place.x, 0.1)).abs())
  dorsal = shapes.fin(at - vec2(-10, 1.2), -2.45, 0.4, 6)
  anal = shapes.fin(at - vec2(-14, 3.4), 2.55, 0.35, 4.6)
  max(shapes.fin(tail_place, 3.1416, 0.65, fork), max(dorsal, anal))
}

// The lower jaw swings on a hinge below the eye.
fn jaws(at: Vec2, gape: F32, light: Rgb, stage: Stage) -> Rgba {
  on_jaw = (at - vec2(-1.5, 4.5)).rotate(direction(0.06 - gape * 0.75))
  bone = limb(on_jaw, vec2(0, 0), vec2(7.2, 0), 1.15, 0.35)
  jaw = (light * (rgb(0.03, 0.025, 0.04) + rgb(0.2, 0.3, 0.4) * exp(min(bone, 0) * 4))).with_alpha(
    stage.inside(bone)
  )
  fangs = max(teeth(vec2(on_jaw.x - 2.5, -on_jaw.y), stage), teeth(at - vec2(0.5, 2.3), stage))
  over(jaw, (light * 1.2 + gray(0.25)).with_alpha(fangs))
}

// Five needles that point down from the x axis, and get longer toward the front.
fn teeth(at: Vec2, stage: Stage) -> F32 {
  if not (0 < at.x < 4.6 and at.y > 0) { return 0 }
  half_width = 0.24 * (1 - at.y / (1.4 + at.x * 0.2))
  stage.inside((fract(at.x / 0.92) - 0.5).abs() * 0.92 - half_width) * saturate(half_width * 30)
}

fn eyes(at: Vec2, color: Rgb, stage: Stage) -> Rgba {
  over(tube(at, color, stage), tube(at - vec2(1.5, 0.1), color * 0.45, stage))
}

fn tube(at: Vec2, color: Rgb, stage: Stage) -> Rgba {
  from_lens = (at - vec2(0, -0.5)).length()
  lens = color * (0.35 + exp((at - vec2(0.2, -0.9)).length_squared() * -2.5) * 1.6)
  casing = rgb(0.004, 0.006, 0.012) + color * (0.05 * exp(-from_lens))
  casing.mix(lens, stage.inside(max(from_lens - 0.95, at.y - 0.1)))
    .with_alpha(stage.inside(limb(at, vec2(0, -0.5), vec2(-0.2, 1), 1, 0.85)))
}

fn dome(at: Vec2, light: Rgb, stage: Stage) -> Rgba {
  distance = (((at - vec2(-0.4, 1.5)) / vec2(5.4, 4.1)).length() - 1) * 4.1
  edge = exp(min(distance, 0) * 3.2)
  (light * rgb(0.9, 1.3, 1.4)).with_alpha(
    stage.inside(distance) * smoothstep(1.6, 0, at.y) * (0.05 + edge * 0.55)
  )
}

// ## Its line of sight

fn Pose.gaze_quad(self) -> Quad { Quad.rectangle(@eye - vec2(0, 13), vec2(10, 20), 0) }

// A stack of arcs rises from the eye, and grows toward the fish as the hunter grows sure.
fn Pose.gaze_at(self, at: Vec2, stage: Stage) -> Rgba {
  offset = at - @eye - vec2(0, 3)
  reach = mix(11, 25, @alertness)
  arcs = stage.inside((fract(offset.length() / 2 + stage.time * 0.8) - 0.5).abs() * 2 - 0.06)
  in_cone = smoothstep(0.19, 0.1, offset.x.abs() / offset.length()) * smoothstep(6, 8, -offset.y)
  is_level = smoothstep(0.3, 0.15, @pitch.abs())
  @eye_color()
    .with_alpha(arcs * in_cone * is_level * smoothstep(reach, reach - 5, offset.length()) * 0.3)
}
