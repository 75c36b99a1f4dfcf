import test_tabs { BrowserTab, TestColor }
import ./page_helpers { draw_after, open_page, seen_at, small_window, texts_of }

with test_tabs

// How many of 50 places along a row of the sea show a streak of the color that `is_it` accepts.
fn streaks_along(tab: BrowserTab, y: F64, is_it: fn(TestColor) -> Bool) -> Int {
  var found = 0
  for k in 0..50 {
    if is_it(seen_at(tab, 108.0 + F64(k), y)) { found += 1 }
  }

  found
}

fn is_red(color: TestColor) -> Bool { color.r > 100 and color.r > color.b + 20 }

test "the packets on show are red near the surface, and blue in the deep" {
  set_time_limit(3m)
  tab = open_page(small_window, is_drawn: true)
  expect streaks_along(tab, 6.0, is_red) == 0

  tab.click("Show the packets")
  draw_after(tab, 0s)
  expect streaks_along(tab, 6.0, is_red) >= 3 and streaks_along(tab, 48.0, is_red) <= 1
  expect streaks_along(tab, 48.0, color => color.b > 110) >= 3
}

test "the figures in the ledger add up, and more red than blue has been absorbed" {
  set_time_limit(3m)
  tab = open_page(small_window, is_drawn: true)
  tab.click("Count the packets")
  expect texts_of(tab, ".ledger th") == ["Packets", "Red", "Green", "Blue"]

  cells = texts_of(tab, ".ledger td")
  expect [cells[0], cells[4], cells[8], cells[12]] == ["Traveling", "Absorbed", "Gone", "Emitted"]

  counts = cells.filter_map(cell => cell.replace(",", "").to_int())
  expect counts.size == 12 and counts.all(count => count > 1_000_000)
  for color in 0..3 {
    expect counts[color] + counts[3 + color] + counts[6 + color] == counts[9 + color]
  }

  expect counts[3] > counts[4] > counts[5]
}
