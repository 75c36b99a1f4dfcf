// Draws the world, from far to near.
import browser
import gpu
import graphics { Fragment, Frame, RenderPass }
import shading { Camera2d, Rgb, black, exp, random, sqrt, transparent }
import ../jellies
import ../world { World }
import ./barreleye { Pose }
import ./hatchetfish
import ./heavens
import ./medusa
import ./murk
import ./photophores
import ./scenery
import ./stage { Packets, Stage }
import ./streaks
import ./strip
import ./water

pub fn draw(world: World, camera: Camera2d, shows_packets: Bool, canvas: HTMLCanvasElement) {
  var frame = Frame.new(canvas)
  packets = Packets.of(world.sea)
  stage = Stage {
    camera,
    pixel: camera.size.y / F32(frame.height),
    time: world.time(),
    exposure: world.sky.sun.light.b.pow(-0.38),
    cells: packets.add_up(edit frame),
  }

  sample = streaks.sample(if shows_packets { 54_000 } else { 2700 }, packets, stage)
  scene = frame.render_to_texture(frame.width, frame.height, transparent, (edit pass) => {
    pass.camera = camera
    draw_backdrop(edit pass, world, stage)
    scenery.draw_school(edit pass, stage)
    scenery.draw_snow(edit pass, stage)
    draw_silt(edit pass, world, stage)
    draw_packets(edit pass, sample, shows_packets, stage)
    draw_jellies(edit pass, stage)
    draw_hunters(edit pass, world, stage)
    draw_fish(edit pass, world, stage)
  })

  readings = strip.readings(world.view)
  frame.render_to_screen(black, (edit pass) => {
    pass.camera = camera
    pass.fill(pixel => {
      at = pixel.position_2d()
      light = if at.y < strip.top {
        pixel.sample(scene, pixel.uv).rgb()
      } else {
        strip.color_at(at, readings, stage)
      }

      develop(light, pixel)
    })
  })
}

// Bright colors fade gently to white, as on film, and a fine grain hides the steps in dark ones.
fn develop(light: Rgb, pixel: Fragment) -> Rgb {
  grain = (random(pixel.row() * 16384 + pixel.column()) - 0.5) * 0.005
  light.map(amount => max(sqrt(1 - exp(max(amount, 0) * -1.25)) + grain, 0).powi(2))
}

fn draw_backdrop(edit pass: RenderPass, world: World, stage: Stage) {
  sun = world.sky.sun
  pass.fill(pixel => {
    at = pixel.position_2d()
    wet = stage.inside(water.surface_at(at.x, stage.time) - at.y)
    var color = black
    if wet > 0 { color += water.color_at(at, sun, stage) * wet }
    if wet < 1 { color += heavens.color_at(at, sun, stage) * (1 - wet) }
    color
  })

  pass.draw_quads(
    gpu.Buffer.of(world.sky.clouds),
    :alpha,
    cloud => heavens.cloud_quad(cloud),
    (pixel, cloud) => heavens.cloud_color(pixel.position_2d(), cloud, sun, stage),
  )
}

fn draw_silt(edit pass: RenderPass, world: World, stage: Stage) {
  pass.draw_quads(
    gpu.Buffer.of(world.silt.puffs),
    :alpha,
    puff => murk.quad(puff),
    (pixel, puff) => murk.color_at(pixel.position_2d(), puff, stage),
  )
}

// A few faint streaks are always there. On show, there are twenty times as many.
fn draw_packets(
  edit pass: RenderPass,
  sample: gpu.Buffer<streaks.Streak>,
  is_on_show: Bool,
  stage: Stage,
) {
  if is_on_show {
    pass.fill_with_alpha(
      :multiply,
      pixel => streaks.rule_cells(pixel.position_2d(), stage).opaque(),
    )
  }

  strength: F32 = if is_on_show { 0.9 } else { 0.07 }
  pass.draw_quads(
    sample,
    :add,
    streak => streak.quad(stage),
    (pixel, streak) => streak.color_at(pixel.position_2d(), strength, stage),
  )
}

fn draw_jellies(edit pass: RenderPass, stage: Stage) {
  pass.draw_quads(
    gpu.Buffer.of(jellies.swarm(stage.time)),
    :add,
    jelly => medusa.quad(jelly),
    (pixel, jelly) => medusa.color_at(pixel.position_2d(), jelly, stage).opaque(),
  )
}

fn draw_hunters(edit pass: RenderPass, world: World, stage: Stage) {
  poses = gpu.Buffer.of(world.hunters.map(hunter => Pose.of(hunter)))
  pass.draw_quads(
    poses,
    :add,
    pose => pose.gaze_quad(),
    (pixel, pose) => pose.gaze_at(pixel.position_2d(), stage),
  )
  pass.draw_quads(
    poses,
    :alpha,
    pose => pose.quad(),
    (pixel, pose) => pose.color_at(pixel.position_2d(), stage),
  )
}

fn draw_fish(edit pass: RenderPass, world: World, stage: Stage) {
  pass.draw_quads(
    gpu.Buffer.of([world.fish]),
    :alpha,
    fish => hatchetfish.quad(fish),
    (pixel, fish) => hatchetfish.color_at(pixel.position_2d(), fish, stage),
  )

  pass.draw_quads(
    gpu.Buffer.of(photophores.along(world.fish, world.lamps, world.hand.target(world.fish))),
    :premultiplied,
    lamp => lamp.quad(),
    (pixel, lamp) => lamp.color_at(pixel.position_2d(), stage),
  )
}
