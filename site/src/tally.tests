import ./sea_helpers { shadow_at }

const clear = Tally { count: 0, is_showing: false }

// The ticks at which the verdict changes, counting from 1. A # is a tick that has a patch.
fn changes(start: Tally, ticks: Str) -> List<Int> {
  var tally = start, found = List<Int>()
  for k, tick in ticks.bytes {
    next = tally.after_tick(tick == '#')
    if next.is_showing != tally.is_showing { found.push(k + 1) }
    tally = next
  }

  found
}

test "a patch shows at its tenth tick, and the fish is hidden again ten ticks later" {
  expect changes(clear, "#".repeat(9) + ".".repeat(50)) == []
  expect changes(clear, "#".repeat(10) + ".".repeat(50)) == [10, 20]
}

test "a patch that comes and goes only shows if it's there more often than not" {
  expect changes(clear, "#.".repeat(500)) == []
  expect changes(clear, "##.".repeat(500)) == [26]
}

test "however long a patch has lasted, 30 clear ticks hide the fish" {
  expect changes(clear, "#".repeat(200) + ".".repeat(50)) == [10, 230]
}

test "the tally opens showing, and takes 30 clear ticks to hide the fish" {
  expect Tally.new().is_showing and changes(Tally.new(), ".".repeat(50)) == [30]
}

test "a patch counts just when it's within a hunter's range of the fish" {
  view = shadow_at(20, 20)
  expect has_patch_under(view, 59.5) and not has_patch_under(view, 60.5)
}

test "a patch that's 21 columns away doesn't count, even at the very end of the fish's column" {
  view = shadow_at(80, 1)

  // In an F32, 59.999996 + 20 rounds up to 80.
  expect not has_patch_under(view, 59.999996) and has_patch_under(view, 60)
}
