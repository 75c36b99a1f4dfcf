// Draws the world, from far to near.
import browser
import graphics { Fragment, Frame, RenderPass }
import shading { Camera2d, Rgb, black, exp, random, smoothstep, sqrt, srgb, transparent }
import ../camera { from_side, margin }
import ../sky { Sun }
import ../world { World }
import ./barreleye
import ./hatchetfish
import ./heavens
import ./medusa
import ./murk
import ./photophores
import ./scenery
import ./stage { Packets, Stage }
import ./streaks
import ./strip
import ./water

// The picture has to match the page, so this is read from its styles as the program is built.
const styles: Str = embed "../../style.css"
const page_dark = srgb(page_dark_in(styles) else panic("style.css sets --page-dark, in hex"))

fn page_dark_in(css: Str) -> u32? {
  (_, rest) = css.cut_text("--page-dark: #")
  (digits, _) = (try rest).cut(';')
  u32.of(try digits.parse_digits(16))
}

pub fn draw(world: World, camera: Camera2d, shows_packets: Bool, canvas: HTMLCanvasElement) {
  var frame = Frame.new(canvas)
  packets = Packets.of(world.sea)
  stage = Stage {
    pixel: camera.size.y / F32(frame.height),
    time: world.time(),
    exposure: world.sky.sun.light.b.pow(-0.38),
    cells: packets.add_up(edit frame),
  }

  sample = streaks.Sample.of(packets, shows_packets, stage)
  scene = frame.render_to_texture(frame.width, frame.height, transparent, (edit pass) => {
    pass.camera = camera
    draw_backdrop(edit pass, world.sky.sun, stage)
    heavens.draw_clouds(edit pass, world.sky.clouds, world.sky.sun, stage)
    scenery.draw_school(edit pass, stage)
    scenery.draw_snow(edit pass, stage)
    murk.draw(edit pass, world.silt.puffs, stage)
    sample.draw(edit pass, stage)
    medusa.draw(edit pass, stage)
    barreleye.draw(edit pass, world.hunters, stage)
    hatchetfish.draw(edit pass, world.fish, stage)
    photophores.draw(edit pass, world.fish, world.lamps, world.pointed_at(), stage)
  })

  readings = strip.readings(world.view)

  // The picture fades out over the sea's last few cells, if the window shows what's beyond them.
  soft_edge = shading.clamp(margin(camera), 0.001, 3)
  frame.render_to_screen(black, (edit pass) => {
    pass.camera = camera
    pass.fill(pixel => {
      at = pixel.position_2d()
      light = if at.y < strip.top {
        pixel.sample(scene, pixel.uv).rgb()
      } else {
        strip.color_at(at, readings, stage)
      }

      page_dark.mix(develop(light, pixel), smoothstep(0, soft_edge, from_side(at.x)))
    })
  })
}

// Bright colors fade gently to white, as on film, and a fine grain hides the steps in dark ones.
fn develop(light: Rgb, pixel: Fragment) -> Rgb {
  grain = (random(pixel.row() * 16384 + pixel.column()) - 0.5) * 0.005
  light.map(amount => max(sqrt(1 - exp(max(amount, 0) * -1.25)) + grain, 0).powi(2))
}

fn draw_backdrop(edit pass: RenderPass, sun: Sun, stage: Stage) {
  pass.fill(pixel => {
    at = pixel.position_2d()
    wet = stage.inside(water.surface_at(at.x, stage.time) - at.y)
    var color = black
    if wet > 0 { color += water.color_at(at, sun, stage) * wet }
    if wet < 1 { color += heavens.color_at(at, sun, stage) * (1 - wet) }
    color
  })
}
