// The packets of light of one color. Other modules can only add packets and let a tick pass, so the
// count is kept whatever they do.
import ./lattice { Column, Direction, Row, Slot, cell_at, columns, direction_count, rows, slot_at }
import ./optics { Cell, Color, Passage, part_of, whole }

part light_proofs

// `packets` has the number that are traveling in each of the lattice's slots. A tick moves them to
// `spare`, and then the two lists trade places.
pub type Light {
  pub readonly color: Color,
  pub readonly packets: List<u32>,
  spare: List<u32>,
  pub readonly emitted: Int = 0,
  pub readonly absorbed: Int = 0,
  pub readonly gone: Int = 0,
} where packets.size == lattice.slot_count and spare.size == lattice.slot_count
  // Every packet that was ever emitted is traveling, absorbed or gone off the edge.
  claim @emitted == total(@packets) + @absorbed + @gone

pub fn Light.new(color: Color) -> Light {
  claim result.color == color and result.emitted == 0 and result.absorbed == 0 and result.gone == 0

  dark = List.filled(lattice.slot_count, u32(0))
  Light { color, packets: dark, spare: dark }
}

pub fn Light.at(self, x: Column, y: Row, direction: Direction) -> u32 {
  @packets[slot_at(x, y, direction)]
}

// This counts the packets in the sea, and doesn't work the answer out from the other totals.
pub fn Light.traveling(self) -> Int {
  claim result + @absorbed + @gone == @emitted

  @packets.sum(count => Int(count))
}

pub fn Light.emit(edit self, x: Column, y: Row, direction: Direction, count: u32) {
  claim @emitted == old @emitted + count and @absorbed == old @absorbed and @gone == old @gone
  claim @at(x, y, direction) == (old self).at(x, y, direction) + count
  claim every k, packets in @packets { k == slot_at(x, y, direction) or packets == old @packets[k] }

  @packets[slot_at(x, y, direction)] += count
  @emitted += count
}

// Moves every packet on by one cell. `water` has the cells in rows, from the top.
pub fn Light.tick(edit self, water: [Cell]) {
  require water.size == lattice.cell_count

  // A tick makes no light, and nothing that's absorbed or gone comes back.
  claim @emitted == old @emitted and @absorbed >= old @absorbed and @gone >= old @gone

  // Every packet goes just where the lattice and the optics say.
  claim @follows(old self, water)

  // No packet jumps a cell, or gets through a body.
  claim every slot: Slot {
    @packets[slot.index()] == 0 or (old self).had_next_to(slot, @packets[slot.index()], water)
  } by {
    comes_from_next_door(old self, water, slot)
  }

  spec before = self
  @spare.fill(0)
  for y in 0..rows {
    // The cells that are done have sent just what they should, to their neighbors or off the edge.
    invariant has_passed_on(before, water, y * columns, @spare)
    invariant @gone == old @gone + before.escaping(water, y * columns)

    // The packets of the cells that are done have all been passed on, absorbed or lost at an edge.
    invariant total(@spare) + @absorbed + @gone
      == old @absorbed + old @gone + total(@packets[..y * columns * direction_count])

    for x in 0..columns {
      invariant has_passed_on(before, water, y * columns + x, @spare)
      invariant @gone == old @gone + before.escaping(water, y * columns + x)
      invariant total(@spare) + @absorbed + @gone
        == old @absorbed + old @gone + total(@packets[..(y * columns + x) * direction_count])

      passage = optics.passage(water[cell_at(x, y)], @color)
      first = cell_at(x, y) * direction_count
      losses = cross_cell(@packets[first..first + direction_count], x, y, passage, edit @spare)
      @absorbed += losses.absorbed
      @gone += losses.gone
    }
  }

  swap(edit @packets, edit @spare)
}

data Losses { absorbed: Int, gone: Int }

// Sends the packets that are `here`, in one cell, on to its neighbors in `next`. The scattered ones
// are shared equally among the directions, and any that are left over by rounding are absorbed.
fn cross_cell(here: [u32], x: Column, y: Row, passage: Passage, edit next: List<u32>) -> Losses {
  require here.size == direction_count
  proved require next.size == lattice.slot_count

  // A cell never sends on more than it was given, and none of it goes missing.
  claim result.absorbed >= 0 and result.gone >= 0
  claim total(next) + result.absorbed + result.gone == total(old next) + total(here)

  claim has_sent(here, x, y, passage, direction_count, old next, next)
  claim result.gone == spill(here, x, y, passage, direction_count)

  // Light is only counted as gone at the edge of the sea.
  claim if 0 < x < columns - 1 and 0 < y < rows - 1 { result.gone == 0 }

  arrived = here.sum(count => Int(count))
  scattered_each_way = part_of(arrived, passage.scattered) / direction_count
  var sent = 0, gone = 0

  // The slots that this cell writes to are just those whose origin it is.
  prove every to: Slot {
    (to.origin() == some((x, y))) == (lattice.neighbor(x, y, to.direction) == some((to.x, to.y)))
  } by {
    // This is why no two cells add to the same slot.
    lattice.origin_undoes_neighbor(x, y, to)
  }

  for k, direction in Direction.all {
    invariant has_sent(here, x, y, passage, k, old next, next)
    invariant gone == spill(here, x, y, passage, k)

    // Rounding down never lets more than their share of the packets go straight on.
    invariant (sent - k * scattered_each_way) * whole <= total(here[..k]) * passage.straight

    leaving = part_of(here[k], passage.straight) + scattered_each_way
    sent += leaving
    if lattice.neighbor(x, y, direction) is some((next_x, next_y)) {
      next[slot_at(next_x, next_y, direction)] += u32(leaving)
    } else {
      gone += leaving
    }
  }

  Losses { absorbed: arrived - sent, gone }
}

// ## Red is lost before blue

// No slot holds more of this light than of the other.
pub spec fn Light.is_fainter(self, other: Light) -> Bool {
  every k, count in @packets { count <= other.packets[k] }
}

// As much of it was emitted as of the other, but no more is anywhere, and no less has been
// absorbed.
pub spec fn Light.trails(self, other: Light) -> Bool {
  @emitted == other.emitted
    and @is_fainter(other)
    and @gone <= other.gone
    and @absorbed >= other.absorbed
}

// `red` is any color that comes before `blue`, and each has had a tick in the same water.
pub proof fn red_stays_behind(
  red: Light,
  blue: Light,
  next_red: Light,
  next_blue: Light,
  water: [Cell],
) {
  require Int(red.color) < Int(blue.color), red.is_fainter(blue)
  require next_red.follows(red, water), next_blue.follows(blue, water)

  claim next_red.is_fainter(next_blue)
  claim if red.trails(blue) { next_red.trails(next_blue) }

  // A beam of 4,096 packets or more comes out of a cell with strictly less red, if no body is
  // there.
  claim every slot: Slot {
    if slot.origin() is some((x, y))
        and water[cell_at(x, y)].cover == 0
        and blue.at(x, y, slot.direction) >= 4096 {
      next_red.packets[slot.index()] < next_blue.packets[slot.index()]
    }
  } by {
    if slot.origin() is some((x, y)) { less_flows_out(red, blue, water, x, y, slot.direction) }
  }

  prove every k in 0..lattice.slot_count { next_red.packets[k] <= next_blue.packets[k] } by {
    spec slot = slot_numbered(k)
    if slot.origin() is some((x, y)) { less_flows_out(red, blue, water, x, y, slot.direction) }
  }

  less_escapes(red, blue, water)
}

// ## What a tick should do

// It's what `before` becomes in one tick. Since the count is kept, this also fixes what's absorbed.
pub spec fn Light.follows(self, before: Light, water: [Cell]) -> Bool {
  water.size == lattice.cell_count
    and @color == before.color
    and @emitted == before.emitted
    and @gone == before.gone + before.escaping(water, lattice.cell_count)
    and every slot: Slot { @packets[slot.index()] == before.arriving(water, slot) }
}

// It's `before`, with any number of new packets. None has been moved or taken away.
pub spec fn Light.adds_to(self, before: Light) -> Bool {
  @color == before.color
    and @absorbed == before.absorbed
    and @gone == before.gone
    and before.is_fainter(self)
}

// A slot gets what the cell behind it sends that way, and nothing else.
spec fn Light.arriving(self, water: [Cell], slot: Slot) -> Int {
  require water.size == lattice.cell_count

  (x, y) = slot.origin() else return 0
  outflow(@in_cell(x, y), optics.passage(water[cell_at(x, y)], @color), slot.direction)
}

// What a cell sends one way: the straight share of the packets that were going that way, and a
// twelfth of the scattered share of all of them.
spec fn outflow(here: [u32], passage: Passage, direction: Direction) -> Int {
  require here.size == direction_count

  here[Int(direction)] * passage.straight / 4096 + total(here) * passage.scattered / 4096 / 12
}

// What the first so many cells send off the edge.
spec fn Light.escaping(self, water: [Cell], cells: Int) -> Int {
  require water.size == lattice.cell_count

  range_list(0, cells).sum(cell => @escaping_from(water, cell))
}

spec fn Light.escaping_from(self, water: [Cell], cell: Int) -> Int {
  require water.size == lattice.cell_count

  x = Column.of(cell % columns) else return 0
  y = Row.of(cell / columns) else return 0
  spill(@in_cell(x, y), x, y, optics.passage(water[cell], @color), direction_count)
}

// What a cell sends off the edge, in the first so many directions.
spec fn spill(here: [u32], x: Column, y: Row, passage: Passage, directions: Int) -> Int {
  require here.size == direction_count, 0 <= directions <= direction_count

  Direction.all[..directions].sum(direction => {
    if lattice.neighbor(x, y, direction) is none { outflow(here, passage, direction) } else { 0 }
  })
}

// There were at least this many packets in a cell that touches the slot's, and no body filled it.
spec fn Light.had_next_to(self, slot: Slot, count: Int, water: [Cell]) -> Bool {
  require water.size == lattice.cell_count

  any x: Column {
    any y: Row {
      max((x - slot.x).abs(), (y - slot.y).abs()) == 1
        and count <= total(@in_cell(x, y))
        and water[cell_at(x, y)].cover < 255
    }
  }
}

spec fn Light.in_cell(self, x: Column, y: Row) -> [u32] {
  first = cell_at(x, y) * direction_count
  @packets[first..first + direction_count]
}

spec fn total(packets: [u32]) -> Int { packets.sum(count => Int(count)) }
