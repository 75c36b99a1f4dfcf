// The packets of light of one color. Other modules can only add packets and let a tick pass, so the
// count is kept whatever they do.
import ./lattice { Column, Direction, Row, cell_at, columns, direction_count, rows, slot_at }
import ./optics { Cell, Color, Passage, part_of, whole }

// `packets` has the number that are traveling in each of the lattice's slots. A tick moves them to
// `spare`, and then the two lists trade places.
pub type Light {
  pub readonly color: Color,
  pub readonly packets: List<u32>,
  spare: List<u32>,
  pub readonly emitted: Int = 0,
  pub readonly absorbed: Int = 0,
  pub readonly gone: Int = 0,
} where packets.size == lattice.slot_count and spare.size == lattice.slot_count
  // Every packet that was ever emitted is traveling, absorbed or gone off the edge.
  claim @emitted == total(@packets) + @absorbed + @gone

pub fn Light.new(color: Color) -> Light {
  dark = List.filled(lattice.slot_count, u32(0))
  Light { color, packets: dark, spare: dark }
}

pub fn Light.at(self, x: Column, y: Row, direction: Direction) -> u32 {
  @packets[slot_at(x, y, direction)]
}

// This counts the packets in the sea, and doesn't work the answer out from the other totals.
pub fn Light.traveling(self) -> Int {
  claim result + @absorbed + @gone == @emitted

  @packets.sum(count => Int(count))
}

pub fn Light.emit(edit self, x: Column, y: Row, direction: Direction, count: u32) {
  claim @emitted == old @emitted + count and @absorbed == old @absorbed and @gone == old @gone
  claim @at(x, y, direction) == (old self).at(x, y, direction) + count

  @packets[slot_at(x, y, direction)] += count
  @emitted += count
}

// Moves every packet on by one cell. `water` has the cells in rows, from the top.
pub fn Light.tick(edit self, water: [Cell]) {
  require water.size == lattice.cell_count

  // A tick makes no light, and nothing that's absorbed or gone comes back.
  claim @emitted == old @emitted and @absorbed >= old @absorbed and @gone >= old @gone

  @spare.fill(0)
  for y in 0..rows {
    // The packets of the cells that are done have all been passed on, absorbed or lost at an edge.
    invariant total(@spare) + @absorbed + @gone
      == old @absorbed + old @gone + total(@packets[..y * columns * direction_count])

    for x in 0..columns {
      invariant total(@spare) + @absorbed + @gone
        == old @absorbed + old @gone + total(@packets[..(y * columns + x) * direction_count])

      passage = optics.passage(water[cell_at(x, y)], @color)
      first = cell_at(x, y) * direction_count
      losses = cross_cell(@packets[first..first + direction_count], x, y, passage, edit @spare)
      @absorbed += losses.absorbed
      @gone += losses.gone
    }
  }

  swap(edit @packets, edit @spare)
}

data Losses { absorbed: Int, gone: Int }

// Sends the packets that are `here`, in one cell, on to its neighbors in `next`. The scattered ones
// are shared equally among the directions, and any that are left over by rounding are absorbed.
fn cross_cell(here: [u32], x: Column, y: Row, passage: Passage, edit next: List<u32>) -> Losses {
  require here.size == direction_count

  // A cell never sends on more than it was given, and none of it goes missing.
  claim result.absorbed >= 0 and result.gone >= 0
  claim total(next) + result.absorbed + result.gone == total(old next) + total(here)

  // Light is only counted as gone at the edge of the sea.
  claim if 0 < x < columns - 1 and 0 < y < rows - 1 { result.gone == 0 }

  arrived = here.sum(count => Int(count))
  scattered_each_way = part_of(arrived, passage.scattered) / direction_count
  var sent = 0, gone = 0
  for k, direction in Direction.all {
    // Rounding down never lets more than their share of the packets go straight on.
    invariant (sent - k * scattered_each_way) * whole <= total(here[..k]) * passage.straight

    leaving = part_of(here[k], passage.straight) + scattered_each_way
    sent += leaving
    if lattice.neighbor(x, y, direction) is some((next_x, next_y)) {
      next[slot_at(next_x, next_y, direction)] += u32(leaving)
    } else {
      gone += leaving
    }
  }

  Losses { absorbed: arrived - sent, gone }
}

spec fn total(packets: [u32]) -> Int { packets.sum(count => Int(count)) }
