// A sample of the packets, drawn as streaks that move at the speed of the light in the cells.
// A streak has one color and one direction, and only shows where there are enough such packets.
// So streaks end where light is absorbed, and begin where it's emitted or scattered.
import gpu
import graphics { RenderPass }
import shading { Quad, Rgb, Rgba, Vec2, fract, random, rgb, smoothstep, vec2 }
import ../lattice { Direction, column_at, columns, direction_count, row_at, rows }
import ./stage { Packets, Stage }
import ./water

const lifetime: F32 = 0.8
const cells_per_second: F32 = 30

// `trail` goes from the front of the streak to the back.
data Streak { at: Vec2, trail: Vec2, color: Rgb }

pub type Sample { streaks: gpu.Buffer<Streak>, is_on_show: Bool }

// A few faint streaks are always there. On show, there are twenty times as many.
pub fn Sample.of(packets: Packets, is_on_show: Bool, stage: Stage) -> Sample {
  Sample { streaks: pick(if is_on_show { 54_000 } else { 2700 }, packets, stage), is_on_show }
}

pub fn Sample.draw(self, edit pass: RenderPass, stage: Stage) {
  if @is_on_show {
    pass.fill_with_alpha(:multiply, pixel => rule_cells(pixel.position_2d(), stage).opaque())
  }

  strength: F32 = if @is_on_show { 0.9 } else { 0.07 }
  pass.draw_quads(
    @streaks,
    :add,
    streak => streak.quad(stage),
    (pixel, streak) => streak.color_at(pixel.position_2d(), strength, stage),
  )
}

fn pick(count: Size, packets: Packets, stage: Stage) -> gpu.Buffer<Streak> {
  (time, exposure) = (stage.time, stage.exposure)
  headings = gpu.Buffer.of(Direction.all.map(direction => heading(direction)))
  gpu.Buffer.filled_by(count, k => {
    // Each streak is born again somewhere new at the end of its life.
    lives = time / lifetime + random(k)
    seed = (k + lives.to_int_clamped(0, 1_000_000) % 1000 * 100_000) * 3
    (direction, age) = (k % direction_count, fract(lives))
    way = headings.items()[direction]
    at = vec2(random(seed) * F32(columns), random(seed + 1) * F32(rows))
      + way * ((age - 0.5) * lifetime * cells_per_second)

    channel = primary(k / direction_count % 3)
    light = packets.at(column_at(at.x), row_at(at.y), direction) * channel * exposure
    needed = 0.002 + random(seed + 2) * 0.26
    showing = smoothstep(needed, needed * 1.25, light.r + light.g + light.b)
      * smoothstep(0.5, 0.3, (age - 0.5).abs()) * smoothstep(0.5, 2.5, at.y)
    Streak { at, trail: way.normalize_or_zero() * -3, color: paint(channel) * showing }
  })
}

fn heading(direction: Direction) -> Vec2 {
  vec2(F32(direction.dx) / F32(direction.period), F32(direction.dy))
}

fn primary(index: Int) -> Rgb {
  match index {
    0 => rgb(1, 0, 0)
    1 => rgb(0, 1, 0)
    else => rgb(0, 0, 1)
  }
}

// Pure blue is too dark to see against the water, so the three are evened out.
fn paint(channel: Rgb) -> Rgb {
  rgb(2.2, 0.12, 0.06) * channel.r
    + rgb(0.05, 0.95, 0.2) * channel.g
    + rgb(0.08, 0.4, 2.4) * channel.b
}

// One that doesn't show gets an empty quad, which costs nothing to draw.
fn Streak.quad(self, stage: Stage) -> Quad {
  if @color.g > 0 {
    Quad.stroke(@at, @at + @trail, max(0.14, stage.pixel))
  } else {
    Quad.square(@at, 0)
  }
}

fn Streak.color_at(self, at: Vec2, strength: F32, stage: Stage) -> Rgba {
  along = shading.saturate((at - @at).dot(@trail) / @trail.length_squared())
  off_line = (at - @at - @trail * along).length()
  @color.with_alpha(
    smoothstep(max(0.14, stage.pixel), 0, off_line) * (1 - along).powi(2) * strength
  )
}

// The water is dimmed and ruled into its cells while the packets are on show.
fn rule_cells(at: Vec2, stage: Stage) -> Rgb {
  from_line = min((fract(at.x + 0.5) - 0.5).abs(), (fract(at.y + 0.5) - 0.5).abs())
  shading.gray(
    if at.y < water.surface_at(at.x, stage.time) + 0.3 {
      1
    } else {
      0.1 + 0.12 * smoothstep(stage.pixel, 0, from_line)
    }
  )
}
