import test_tabs { BrowserTab, becomes_true, wait }
import ./page_helpers {
  Device, comes_to, draw_after, figure, lamp_count, large_window, lit, narrow_window,
  open_list_and_count, open_page, point_to, score_of, seen_at, set_sliders, small_window, start,
  stroke_belly, texts_of,
}

with test_tabs

test "left alone, the fish is spotted, learns to hide, and glows under the moon" {
  set_time_limit(60m)
  tab = open_page(small_window, is_drawn: true)
  tab.set_gpu_drawing(false)
  expect becomes_true(25s, () => tab.is_visible("Spotted!"))
  draw_after(tab, 0s)
  expect score_of(tab) == ["0:00", "0:17", "1"]

  // The hunter that's lunging has a red eye.
  expect seen_at(tab, 120.5, 52.8).r > 200

  draw_after(tab, 110s)
  expect tab.is_checked("Leave it to instinct")
  (air, moon) = (seen_at(tab, 30.0, -3.0), seen_at(tab, 55.7, -7.0))
  expect air.b < 90 and moon.g > 170
  expect seen_at(tab, 20.0, 5.0).g < 130
}

test "at 5 frames a second, the sea runs at a third of its speed, and lost time isn't made up" {
  set_time_limit(3m)
  tab = open_page(Device { ..small_window, frame_rate: 5 })
  wait(9800ms)
  expect figure(tab, "Unseen for") == "0:03"

  tab.set_frame_rate(30)
  wait(5s)
  expect figure(tab, "Unseen for") == "0:08"
}

test "Remember and Recall take their turn among presses that all come before the next frame" {
  set_time_limit(3m)
  tab = open_page(large_window)
  tab.click("Lamp 1")
  tab.click("Remember")
  set_sliders(tab, 1, 2, 3)
  tab.click("Lamp 2")
  tab.click("Recall")
  tab.type("Red", "9")
  expect comes_to(tab, [1, 7, 8, 10], "58 72 9")

  // These wait behind a quick tap on the water, and the sea changes before they're due.
  start(tab, "First light")
  point_to(tab, 130.0, 45.0)
  tab.pointer_down()
  tab.pointer_up()
  tab.click("Lamp 3")
  tab.click("Remember")
  expect lit(tab) == []

  tab.click("Free play")
  expect comes_to(tab, [1, 7, 8, 10], "58 72 9")

  tab.click("Recall")
  expect comes_to(tab, [3], "50 50 50")
}

// ## While the GPU is away

test "the world carries on where it was, after the GPU has been lost" {
  set_time_limit(3m)
  tab = open_page(small_window, is_drawn: true)
  stroke_belly(tab)
  draw_after(tab, 0s)
  tab.lose_gpu(missing_for: 1s)
  draw_after(tab, 5s)
  expect lamp_count(tab) == 12
  expect seen_at(tab, 150.0, 5.0).g > 130
}

test "a lamp that's placed while the GPU is away shows on the panel" {
  set_time_limit(3m)
  tab = open_page(narrow_window)
  tab.lose_gpu(missing_for: 1m)
  wait(200ms)
  tab.click("Lamp 1")
  wait(200ms)
  expect tab.attribute("Lamp 1", "aria-pressed") == "true"
}

// What the controls show, after each of a series of changes.
fn panel_after_each_change(tab: BrowserTab) -> List<Text> {
  var readings = List<Text>()
  for control in ["Lamp 7", "Lamp 7", "Lamp 2", "Green", "Leave it to instinct", "Lamp 12"] {
    if control == "Green" { tab.type(control, "9") } else { tab.click(control) }
    wait(140ms)
    (lit, is_trusted) = (lamp_count(tab), tab.is_checked("Leave it to instinct"))
    readings.push("{lit} {is_trusted} {tab.value("Green")}")
  }

  readings
}

test "while the GPU is away, the world waits, and every control shows what it has been told" {
  set_time_limit(3m)
  tab = open_page(narrow_window)
  tab.lose_gpu(missing_for: 1m)
  wait(2s)
  expect panel_after_each_change(tab)
    == ["2 false 72", "3 false 72", "4 false 72", "4 false 9", "4 true 9", "5 false 9"]
  expect score_of(tab) == ["0:00", "0:00", "0"]
}

test "while the GPU is away, an attempt waits, and has its own packet counts" {
  set_time_limit(3m)
  tab = open_page(large_window)
  tab.click("Count the packets")
  tab.lose_gpu(missing_for: 1m)
  counts = open_list_and_count(tab)
  tab.click("Moonlight")
  wait(2s)
  expect figure(tab, "Time left") == "1:30" and texts_of(tab, ".ledger td") != counts
}
