// The invariants and lemmas behind the claims about a tick.
part of light

// `next` holds what the first so many cells have sent on, and nothing else.
spec fn has_passed_on(light: Light, water: [Cell], cells: Int, next: [u32]) -> Bool {
  require water.size == lattice.cell_count

  next.size == lattice.slot_count and every slot: Slot {
    is_sent = slot.origin() is some((x, y)) and cell_at(x, y) < cells
    next[slot.index()] == if is_sent { light.arriving(water, slot) } else { 0 }
  }
}

// All that has been added is what one cell sends, in the first so many directions.
spec fn has_sent(
  here: [u32],
  x: Column,
  y: Row,
  passage: Passage,
  directions: Int,
  before: [u32],
  after: [u32],
) -> Bool {
  require here.size == direction_count

  before.size == lattice.slot_count and after.size == lattice.slot_count and every slot: Slot {
    is_sent = slot.origin() == some((x, y)) and Int(slot.direction) < directions
    after[slot.index()]
      == before[slot.index()] + if is_sent { outflow(here, passage, slot.direction) } else { 0 }
  }
}

proof fn comes_from_next_door(light: Light, water: [Cell], slot: Slot) {
  require water.size == lattice.cell_count

  spec count = light.arriving(water, slot)
  claim count == 0 or light.had_next_to(slot, count, water)

  if slot.origin() is some((x, y)) {
    lattice.origin_undoes_neighbor(x, y, slot)
    prove max((x - slot.x).abs(), (y - slot.y).abs()) == 1
    outflow_is_limited(
      light.in_cell(x, y),
      optics.passage(water[cell_at(x, y)], light.color),
      slot.direction,
    )
    prove count <= total(light.in_cell(x, y))
    prove count == 0 or water[cell_at(x, y)].cover < 255
  }
}

proof fn outflow_is_limited(here: [u32], passage: Passage, direction: Direction) {
  require here.size == direction_count

  claim outflow(here, passage, direction) <= total(here)

  prove here[Int(direction)] <= total(here)
  prove here[Int(direction)] * passage.straight <= total(here) * passage.straight
  prove total(here) * passage.straight + total(here) * passage.scattered <= total(here) * 4096
}
