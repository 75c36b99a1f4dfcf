// Whether the fish is showing. Patches come and go as it swims, so this waits for one to last.
import ./lattice
import ./sight { View }

const highest = 30
const enough_to_show = 10

// The fish opens with a shadow, so the tally opens at its highest.
pub type Tally { pub readonly count: Int = highest, pub readonly is_showing: Bool = true }
  claim 0 <= @count <= 30 and if @is_showing { @count > 0 } else { @count < 10 }

pub fn Tally.new() -> Tally { Tally {} }

pub fn Tally.after_tick(self, has_patch: Bool) -> Tally {
  claim result.count == if has_patch { min(@count + 1, 30) } else { max(@count - 1, 0) }

  // It starts to show when it reaches 10, and only stops when it's back at 0.
  claim result.is_showing == if @is_showing { result.count != 0 } else { result.count == 10 }

  count = (@count + if has_patch { 1 } else { -1 }).clamp(0, highest)
  Tally { count, is_showing: count >= enough_to_show or (@is_showing and count > 0) }
}

// This looks in every column from which a hunter could spot the fish.
pub fn has_patch_under(view: View, fish_x: F32) -> Bool {
  claim result == is_exposed(view, fish_x)

  (fish, reach) = (lattice.column_at(fish_x), sight.striking_range)
  for x in max(fish - reach, 0)..min(fish + reach + 1, lattice.columns) {
    if view.patch_at(x) is not none { return true }
  }

  false
}

pub spec fn is_exposed(view: View, fish_x: F32) -> Bool {
  any eye in 0..lattice.columns {
    (eye - lattice.column_at(fish_x)).abs() <= 20 and view.patch_at(eye) is not none
  }
}

// ## Over several ticks

// `patches` says whether each tick had one.
spec fn after_ticks(tally: Tally, patches: [Bool]) -> Tally {
  claim (result.count - tally.count).abs() <= patches.size

  has_patch = patches.last() else return tally
  after_ticks(tally, patches[..patches.size - 1]).after_tick(has_patch)
}

// Whatever came before, ten ticks in a row with a patch leave the fish showing.
pub proof fn lasting_patch_shows(tally: Tally, patches: [Bool]) {
  require every has_patch in patches { has_patch }
  claim after_ticks(tally, patches).count >= min(patches.size, 10)
  claim if patches.size >= 10 { after_ticks(tally, patches).is_showing }

  if patches.size > 0 { lasting_patch_shows(tally, patches[..patches.size - 1]) }
}

// Once a tick has changed the verdict, the next nine can't change it back.
pub proof fn verdict_lasts(before: Tally, has_patch: Bool, next: [Bool]) {
  require before.after_tick(has_patch).is_showing != before.is_showing and next.size <= 9
  claim after_ticks(before.after_tick(has_patch), next).is_showing != before.is_showing

  if next.size > 0 { verdict_lasts(before, has_patch, next[..next.size - 1]) }
}
