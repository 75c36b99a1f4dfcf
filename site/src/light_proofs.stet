// The invariants and lemmas behind the claims about a tick.
part of light

// `next` holds what the first so many cells have sent on, and nothing else.
spec fn has_passed_on(light: Light, water: [Cell], cells: Int, next: [u32]) -> Bool {
  require water.size == lattice.cell_count

  next.size == lattice.slot_count and every slot: Slot {
    is_sent = slot.origin() is some((x, y)) and cell_at(x, y) < cells
    next[slot.index()] == if is_sent { light.arriving(water, slot) } else { 0 }
  }
}

// All that has been added is what one cell sends, in the first so many directions.
spec fn has_sent(
  here: [u32],
  x: Column,
  y: Row,
  passage: Passage,
  directions: Int,
  before: [u32],
  after: [u32],
) -> Bool {
  require here.size == direction_count

  before.size == lattice.slot_count and after.size == lattice.slot_count and every slot: Slot {
    is_sent = slot.origin() == some((x, y)) and Int(slot.direction) < directions
    after[slot.index()]
      == before[slot.index()] + if is_sent { outflow(here, passage, slot.direction) } else { 0 }
  }
}

proof fn comes_from_next_door(light: Light, water: [Cell], slot: Slot) {
  require water.size == lattice.cell_count

  spec count = light.arriving(water, slot)
  claim count == 0 or light.had_next_to(slot, count, water)

  if slot.origin() is some((x, y)) {
    outflow_is_limited(
      light.in_cell(x, y),
      optics.passage(water[cell_at(x, y)], light.color),
      slot.direction,
    )
  }
}

proof fn outflow_is_limited(here: [u32], passage: Passage, direction: Direction) {
  require here.size == direction_count

  claim outflow(here, passage, direction) <= total(here)
}

// ## Comparing two colors

spec fn slot_numbered(index: Int) -> Slot {
  require 0 <= index < lattice.slot_count
  claim result.index() == index

  cell = index / direction_count
  Slot { x: cell % columns, y: cell / columns, direction: Direction.all[index % direction_count] }
}

proof fn less_flows_out(
  red: Light,
  blue: Light,
  water: [Cell],
  x: Column,
  y: Row,
  direction: Direction,
) {
  require water.size == lattice.cell_count, Int(red.color) < Int(blue.color), red.is_fainter(blue)

  spec cell = water[cell_at(x, y)]
  spec of_red = outflow(red.in_cell(x, y), optics.passage(cell, red.color), direction)
  spec of_blue = outflow(blue.in_cell(x, y), optics.passage(cell, blue.color), direction)
  claim of_red <= of_blue
  claim if cell.cover == 0 and blue.at(x, y, direction) >= 4096 { of_red < of_blue }

  optics.red_is_lost_before_blue(cell)
  outflow_grows(
    red.in_cell(x, y),
    blue.in_cell(x, y),
    optics.passage(cell, red.color),
    optics.passage(cell, blue.color),
    direction,
  )
}

proof fn outflow_grows(
  fewer: [u32],
  more: [u32],
  narrow: Passage,
  wide: Passage,
  direction: Direction,
) {
  require fewer.size == direction_count, more.size == direction_count
  require fewer[Int(direction)] <= more[Int(direction)], total(fewer) <= total(more)
  require narrow.straight <= wide.straight, narrow.scattered <= wide.scattered

  claim outflow(fewer, narrow, direction) <= outflow(more, wide, direction)
  claim if narrow.straight < wide.straight and more[Int(direction)] >= 4096 {
    outflow(fewer, narrow, direction) < outflow(more, wide, direction)
  }

  prove total(fewer) * narrow.scattered <= total(more) * wide.scattered
  prove fewer[Int(direction)] * narrow.straight <= more[Int(direction)] * narrow.straight
}

proof fn less_escapes(red: Light, blue: Light, water: [Cell]) {
  require water.size == lattice.cell_count, Int(red.color) < Int(blue.color), red.is_fainter(blue)

  claim red.escaping(water, lattice.cell_count) <= blue.escaping(water, lattice.cell_count)

  prove every cell in 0..lattice.cell_count {
    red.escaping_from(water, cell) <= blue.escaping_from(water, cell)
  } by {
    spec (x, y) = (cell % columns, cell / columns)
    prove every direction: Direction {
      outflow(red.in_cell(x, y), optics.passage(water[cell], red.color), direction)
        <= outflow(blue.in_cell(x, y), optics.passage(water[cell], blue.color), direction)
    } by {
      less_flows_out(red, blue, water, x, y, direction)
    }
  }
}
