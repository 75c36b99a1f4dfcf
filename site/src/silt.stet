// Cloudy water. It's a swarm of puffs that swirl, sink, spread out and fade.
import math
import shading { Vec2, cos, direction, random, sin, smoothstep, vec2 }
import ./lattice { cell_at, cell_count, column_at, row_at }
import ./optics { Cell }

const most_puffs = 2000
const lifetime: F32 = 26

// How much of a cell's silt one fresh puff makes, out of 255.
const puff_silt: F32 = 85

// `grain` is a random number from 0 to 1. Coarse puffs sink faster than fine ones.
pub data Puff { at: Vec2, velocity: Vec2, grain: F32, age: F32 = 0 }

pub fn Puff.strength(self) -> F32 {
  smoothstep(0, 0.25, @age) * smoothstep(lifetime, lifetime * 0.3, @age)
}

pub type Silt { pub readonly puffs: List<Puff> = [], poured: Int = 0 }

pub fn Silt.new() -> Silt { Silt {} }

// Adds one puff. If the sea is full of them, it takes the place of the oldest.
pub fn Silt.pour(edit self, at: Vec2, velocity: Vec2) {
  @poured += 1
  spray = direction(random(@poured * 3) * math.tau) * random(@poured * 3 + 1).sqrt()
  if @puffs.size >= most_puffs { _ = @puffs.remove(0) }
  @puffs.push(Puff {
    at: at + spray * 1.5,
    velocity: velocity + spray * 9,
    grain: random(@poured * 3 + 2),
  })
}

// Eddies of two sizes, which slide past each other. Neither squeezes the water together.
pub fn current(at: Vec2, time: F32) -> Vec2 {
  eddies(at * 0.085 + vec2(time * 0.06, 1)) * 1.7
    + eddies(at * 0.27 - vec2(0.13, 0.09) * time) * 1.5
    + vec2(0.35, 0)
}

fn eddies(at: Vec2) -> Vec2 { vec2(sin(at.x) * cos(at.y), -cos(at.x) * sin(at.y)) }

pub fn Silt.step(edit self, time: F32, seconds: F32) {
  for edit puff in @puffs {
    drift = current(puff.at, time) + vec2(0, 0.15 + puff.grain * 0.6)
    puff.velocity = puff.velocity.mix(drift, seconds * 1.7)
    puff.at += puff.velocity * seconds
    puff.at.y = max(puff.at.y, 1)
    puff.age += seconds
  }

  @puffs.retain(puff => puff.age < lifetime and is_in_sea(puff.at))
}

fn is_in_sea(at: Vec2) -> Bool { 0 < at.x < F32(lattice.columns) and at.y < F32(lattice.rows) }

// Sets the silt in every cell, from the puffs that are near it.
pub fn Silt.cloud(self, edit water: List<Cell>) {
  var amounts = List.filled(cell_count, F32(0))
  for puff in @puffs { spread(puff, edit amounts) }
  for k, edit cell in water { cell.silt = u8(amounts[k].to_int_clamped(0, 255)) }
}

// A puff's silt lies in a pyramid that's four cells across, and whose volume is always the same.
fn spread(puff: Puff, edit amounts: List<F32>) {
  peak = puff.strength() * puff_silt / 4
  for y in row_at(puff.at.y - 1.5)..=row_at(puff.at.y + 1.5) {
    in_row = peak * (1 - (F32(y) + 0.5 - puff.at.y).abs() / 2)
    for x in column_at(puff.at.x - 1.5)..=column_at(puff.at.x + 1.5) {
      amounts[cell_at(x, y)] += in_row * (1 - (F32(x) + 0.5 - puff.at.x).abs() / 2)
    }
  }
}
