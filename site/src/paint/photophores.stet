// The lamps on the belly, and the empty sockets between them.
import gpu
import graphics { RenderPass }
import shading { Quad, Rgb, Rgba, Vec2, exp, gray, rgb, smoothstep, vec2 }
import ../fish { Fish }
import ../hand { Target }
import ../lamps { Lamps, socket_count, socket_place }
import ./shapes
import ./stage { Stage }

// `size` is the radius of the lens, which is narrower while the fish turns.
data Photophore { at: Vec2, size: Vec2, light: Rgb, is_placed: Bool }

pub fn draw(edit pass: RenderPass, fish: Fish, lamps: Lamps, target: Target?, stage: Stage) {
  pass.draw_quads(
    gpu.Buffer.of(along(fish, lamps, target)),
    :premultiplied,
    lamp => lamp.quad(),
    (pixel, lamp) => lamp.color_at(pixel.position_2d(), stage),
  )
}

// The socket that the hand is over is drawn larger.
fn along(fish: Fish, lamps: Lamps, target: Target?) -> List<Photophore> {
  List.filled_by(socket_count, socket => {
    place = socket_place(socket)
    radius = min(0.6 + place.y * 0.05, 0.9) * (if target == :socket(socket) { 1.4 } else { 1 })
    Photophore {
      at: fish.from_body(place),
      size: vec2(fish.stretch().abs(), 1) * radius,
      light: lamps.tuning.light(),
      is_placed: lamps.is_placed[socket],
    }
  })
}

fn Photophore.quad(self) -> Quad { Quad.square(@at, 6) }

// The color is premultiplied, so that the housing can cover the skin while the halo adds to it.
fn Photophore.color_at(self, at: Vec2, stage: Stage) -> Rgba {
  offset = (at - @at) / @size
  lens = stage.inside((offset.length() - 0.8) * @size.y)
  if not @is_placed {
    ring = stage.inside((offset.length() - 1) * @size.y)
    return (rgb(0.2, 0.34, 0.42) * (ring - lens) + rgb(0, 0.004, 0.012) * lens).with_alpha(
      ring * 0.9
    )
  }

  housing = stage.inside(shapes.limb(offset, vec2(0, 0), vec2(0, -0.9), 1.05, 0.7) * @size.y)

  // The color is deepened, or the glare of the lens would wash it out.
  light = @light * @light * (stage.exposure / max(@light.b, 0.001))
  core = (light * 5 + gray(light.b * 4 * exp(offset.length_squared() * -4))) * lens
  from_halo = (at - @at - vec2(0, 0.7)).length()
  halo = light * (exp(from_halo * -1.05) * 1.1 * smoothstep(5.2, 3, from_halo))
  (core + halo * (@size.x / @size.y) + rgb(0.01, 0.015, 0.03) * housing).with_alpha(housing * 0.92)
}
