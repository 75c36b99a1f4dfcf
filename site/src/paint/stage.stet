// What every shader needs to know: the time, the scale, and how much light there is in each cell.
import gpu
import graphics { Frame, Texture }
import shading { Rgb, Rgba, Vec2, noise, rgb, smoothstep, transparent, vec2 }
import ../lattice { Direction, columns, direction_count, rows }
import ../sea { Sea, packets_at_noon }

// The packets in each slot of the lattice, copied to the GPU.
pub data Packets { red: gpu.Buffer<u32>, green: gpu.Buffer<u32>, blue: gpu.Buffer<u32> }

pub fn Packets.of(sea: Sea) -> Packets {
  Packets {
    red: gpu.Buffer.of(sea.light(:red).packets),
    green: gpu.Buffer.of(sea.light(:green).packets),
    blue: gpu.Buffer.of(sea.light(:blue).packets),
  }
}

// The light that's going one way in a cell. Past an edge, it's the nearest cell inside.
pub fn Packets.at(self, x: Int, y: Int, direction: Int) -> Rgb {
  slot =
    lattice.cell_at(x.clamp(0, columns - 1), y.clamp(0, rows - 1)) * direction_count + direction
  rgb(F32(@red.items()[slot]), F32(@green.items()[slot]), F32(@blue.items()[slot]))
    / packets_at_noon
}

// Slanting light goes down a staircase of cells. This blends it back onto a straight line.
fn Packets.smoothed_at(self, x: Int, y: Int, direction: Direction) -> Rgb {
  along = F32(y) / F32(direction.period)
  offset = (along - along.round()) * F32(direction.dx)
  beside = if offset > 0 { x - 1 } else { x + 1 }
  @at(x, y, Int(direction)).mix(@at(beside, y, Int(direction)), offset.abs())
}

// A texture with a pixel for each cell, whose color is all of the light in it.
pub fn Packets.add_up(self, edit frame: Frame) -> Texture {
  frame.render_to_texture(columns, rows, transparent, (edit pass) => pass.fill(pixel => {
    var sum = shading.black
    for direction in Direction.all { sum += @smoothed_at(pixel.column(), pixel.row(), direction) }
    sum
  }))
}

// `pixel` is the size of one in cells. `exposure` rises at night, as a viewer's eyes adjust.
pub data Stage { pixel: F32, time: F32, exposure: F32, cells: Texture }

// Four samples around the place hide the corners of the cells.
pub fn Stage.light_at(self, at: Vec2) -> Rgb {
  var sum = shading.black
  for corner in [vec2(0.2, 0.45), vec2(-0.45, 0.2), vec2(-0.2, -0.45), vec2(0.45, -0.2)] {
    sum += @cells.sample((at + corner) / vec2(F32(columns), F32(rows))).rgb()
  }

  sum * (@exposure / 4)
}

// How much of a pixel is inside a shape, from the distance to its outline, which is negative
// inside.
pub fn Stage.inside(self, distance: F32) -> F32 { smoothstep(@pixel, -@pixel, distance) }

// Noise at three scales, from 0 to 1. The finer ones are turned, which hides the noise's grid.
pub fn billows(at: Vec2) -> F32 {
  noise(at) * 0.57
    + noise(at.rotate(vec2(1.7, 1.2))) * 0.29
    + noise(at.rotate(vec2(2.1, -3.9))) * 0.14
}
