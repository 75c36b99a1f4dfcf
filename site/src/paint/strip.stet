// The strip along the bottom, which shows the light that an eye would receive in each column.
import gpu
import shading { Rgb, Vec2, black, fract, gray, rgb, smoothstep }
import ../camera { strip_height }
import ../lattice { columns, rows }
import ../sight { View }
import ./stage { Stage }

pub const top: F32 = F32(rows)
pub const alarm = rgb(2.6, 0.62, 0.06)

// `light` is scaled so that the usual blue is 1. `patch` is 1 where an eye would notice something.
pub data Reading { light: Rgb, patch: F32 }
pub Reading is vector

pub fn readings(view: View) -> gpu.Buffer<Reading> {
  usual_blue = view.light.map(light => light.blue).sorted()[columns / 2]
  gpu.Buffer.of(List.filled_by(columns, x => {
    light = view.light[x]
    Reading {
      light: rgb(F32(light.red), F32(light.green), F32(light.blue)) / (F32(usual_blue) + 500),
      patch: if view.patch_at(x) is none { 0 } else { 1 },
    }
  }))
}

fn reading_at(readings: gpu.Buffer<Reading>, x: F32) -> Reading {
  (left, right) =
    (readings.items()[lattice.column_at(x - 0.5)], readings.items()[lattice.column_at(x + 0.5)])
  left + (right - left) * fract(x + 0.5)
}

// The light itself is on top, with a graph of its three colors below.
pub fn color_at(at: Vec2, readings: gpu.Buffer<Reading>, stage: Stage) -> Rgb {
  here = reading_at(readings, at.x)
  down = at.y - top
  seen = here.light * here.light.map(amount => amount + 0.25) * rgb(1.2, 0.42, 0.44)
  graph = graph_at(at, here, reading_at(readings, at.x + 0.5), stage)
  frame = rgb(0.04, 0.09, 0.15).mix(alarm, smoothstep(0.3, 0.7, here.patch))
  seen
    .mix(graph, stage.inside(5.6 - down))
    .mix(frame, stage.inside(down - 0.22 - here.patch * 0.25))
}

fn graph_at(at: Vec2, here: Reading, beside: Reading, stage: Stage) -> Rgb {
  rgb(0.001, 0.003, 0.008)
    + alarm * (here.patch * 0.006)
    + rgb(1.2, 0.1, 0.08) * trace(at.y, here.light.r, beside.light.r, stage)
    + rgb(0.05, 0.8, 0.3) * trace(at.y, here.light.g, beside.light.g, stage)
    + rgb(0.12, 0.45, 2) * trace(at.y, here.light.b, beside.light.b, stage)
}

// A line with a faint wash under it. The amount half a cell along gives its slope.
fn trace(y: F32, amount: F32, amount_beside: F32, stage: Stage) -> F32 {
  slope = (graph_y(amount_beside) - graph_y(amount)) * 2
  below = (y - graph_y(amount)) / (1 + slope * slope).sqrt()
  stage.inside(below.abs() - 0.05) * 0.8 + stage.inside(-below) * 0.012
}

// Large amounts are squeezed, so that they stay on the graph.
fn graph_y(amount: F32) -> F32 { top + strip_height - 0.5 - 4.7 * (amount * 0.75).tanh() }
