import test_tabs { BrowserTab, css, wait }
import ./world { World }
import ./page_helpers {
  Device, click_lamps, comes_to, draw_after, lamp_count, large_window, lit, narrow_window,
  open_page, phone, press_keys, score_of, seen_at, set_sliders, small_window, start, stroke_belly,
  texts_of, tuning_of, visit_again, wait_for_outcome,
}
import ./sea_helpers { all_twelve, spread_out }

with test_tabs

// ## The lamps

test "the panel leads a newcomer from a dark patch to a hidden fish" {
  set_time_limit(12m)
  tab = open_page(small_window, is_drawn: true)
  expect texts_of(tab, ".verdict") == ["Showing"] and texts_of(tab, ".telltale") == ["dark patch"]
  expect tab.is_visible("Stroke along the belly to put lamps in the empty sockets.")
  expect lamp_count(tab) == 3

  stroke_belly(tab)
  tab.type("Brightness", "100")
  draw_after(tab, 1500ms)
  expect lamp_count(tab) == 12
  expect tab.is_visible("The lamps are brighter than the water above.")
  expect texts_of(tab, ".telltale") == ["bright patch"]
  expect seen_at(tab, 88.0, 67.0).b > seen_at(tab, 140.0, 67.0).b + 30

  tab.type("Brightness", "72")
  draw_after(tab, 1500ms)
  expect texts_of(tab, ".verdict") == ["Showing"] and texts_of(tab, ".telltale") == []
  expect score_of(tab) == ["0:03", "0:03", "0"]

  // The strip clears at once, but the verdict waits for the tally to run down.
  draw_after(tab, 1s)
  expect texts_of(tab, ".verdict") == ["Hidden"] and texts_of(tab, ".telltale") == []
  expect tab.is_visible("No patch gives it away. Try a cloud over the sun, or some silt.")

  tab.type("Red", "100")
  draw_after(tab, 1500ms)
  expect tab.is_visible("The lamps aren’t the color of the water at this depth.")
  expect seen_at(tab, 88.0, 67.0).r > seen_at(tab, 140.0, 67.0).r + 30
}

test "instinct moves the sliders, until the player takes a lamp back" {
  set_time_limit(3m)
  tab = open_page(small_window, is_drawn: true)
  tab.click("Leave it to instinct")
  draw_after(tab, 1500ms)
  expect tab.is_checked("Leave it to instinct")
  expect tab.attribute("Brightness", "aria-valuetext") == "73, and the water is 73"
  expect tab.value("Brightness") == "73" and tab.attribute("Lamp 1", "aria-pressed") == "true"

  tab.click("Lamp 1")
  draw_after(tab, 500ms)
  expect not tab.is_checked("Leave it to instinct")
  expect tab.attribute("Lamp 1", "aria-pressed") == "false"
}

// ## Remember and Recall

test "Recall puts back what was remembered, as often as it's pressed, until a reload" {
  set_time_limit(3m)
  tab = open_page(large_window)
  expect tab.is_disabled("Recall")

  tab.click("Remember")
  click_lamps(tab, [1, 2, 3, 4, 5, 6, 9, 11, 12])
  set_sliders(tab, 90, 40, 10)
  expect comes_to(tab, all_twelve, "90 40 10")

  tab.click("Recall")
  expect comes_to(tab, [7, 8, 10], "58 72 22")

  tab.click("Lamp 1")
  expect comes_to(tab, [1, 7, 8, 10], "58 72 22")

  tab.click("Recall")
  expect comes_to(tab, [7, 8, 10], "58 72 22")

  visit_again(tab)
  expect tab.is_disabled("Recall") and tab.stored_keys(:local).all(key => key == "best-seconds")
}

test "by keyboard, Remember leaves instinct on, and Recall takes the lamps back from it" {
  set_time_limit(3m)
  tab = open_page(large_window)
  tab.press_in("Leave it to instinct", "space")
  tab.press("tab")
  tab.press("enter")
  wait(2s)
  expect tab.is_focused("Remember") and tab.is_checked("Leave it to instinct")
  expect lit(tab).size > 3 and tab.value("Brightness") == "73"

  tab.press("tab")
  tab.press("space")
  expect comes_to(tab, [7, 8, 10], "58 72 22") and not tab.is_checked("Leave it to instinct")
  expect tab.is_focused("Recall") and score_of(tab) == ["0:02", "0:02", "0"]
}

test "a setting from free play wins First light, and that's a record" {
  set_time_limit(10m)
  tab = open_page(large_window)
  click_lamps(tab, [1, 2, 3, 4, 5, 6, 9, 11, 12])
  set_sliders(tab, 73, 74, 24)
  tab.click("Remember")
  start(tab, "First light")
  wait(4900ms)
  expect lit(tab) == [] and tuning_of(tab) == "50 50 50"

  tab.click("Recall")
  expect wait_for_outcome(tab) == ["Won in 24.7 s", "A new record!"]
  expect tab.stored(:local, "record-first_light") == "247"
}

test "the lamps that won Eight lamps can be remembered afterward, for another try and for free play" {
  set_time_limit(10m)
  tab = open_page(large_window)
  start(tab, "Eight lamps")
  wait(4900ms)
  click_lamps(tab, spread_out)
  set_sliders(tab, 86, 74, 24)
  expect wait_for_outcome(tab)[0].starts_with("Won in")

  tab.click("Remember")
  expect comes_to(tab, spread_out, "86 74 24") and tab.is_disabled("Recall")

  tab.click("Try again")
  expect comes_to(tab, [], "73 74 24")

  click_lamps(tab, [3, 4, 5, 6, 7, 8, 9, 10])
  expect comes_to(tab, [3, 4, 5, 6, 7, 8, 9, 10], "73 74 24")

  tab.click("Recall")
  expect comes_to(tab, spread_out, "86 74 24")

  tab.click("Free play")
  expect comes_to(tab, [7, 8, 10], "58 72 22")

  tab.click("Recall")
  expect comes_to(tab, spread_out, "86 74 24")

  click_lamps(tab, spread_out)
  tab.click("Remember")
  tab.click("Lamp 5")
  expect comes_to(tab, [5], "86 74 24")

  tab.click("Recall")
  expect comes_to(tab, [], "86 74 24")
}

test "Recall keeps to each challenge's limits, and Remember works even where the lamps are stuck" {
  set_time_limit(3m)
  tab = open_page(large_window)
  tab.click("Remember")
  start(tab, "Moonlight")
  tab.click("Recall")
  wait(100ms)
  expect tuning_of(tab) == "58 72 22"

  for title in ["Too dim", "Deep blue"] {
    start(tab, title)
    expect tab.is_disabled("Recall")
  }

  tab.click("Remember")
  start(tab, "Eight lamps")
  tab.click("Recall")
  expect comes_to(tab, [1, 2, 3, 4, 5, 6, 7, 8], "65 62 12")

  tab.click("Free play")
  wait(100ms)
  tab.click("Recall")
  expect comes_to(tab, all_twelve, "65 62 12")
}

// ## The sun's button

test "on a phone, one tap or key covers a sun that has left the picture" {
  set_time_limit(45m)
  is_by_keys = each(false, true)
  tab = open_page(Device { ..phone, frame_rate: 15 })
  expect tab.is_visible("Showing") and not tab.is_visible("Cover the sun")

  draw_after(tab, 80s)
  expect tab.is_visible("Cover the sun")
  expect tab.bounding_box("Cover the sun").x > 300.0

  water = tab.color_at(css("canvas"), 360.0, 110.0)

  // This window shows the whole sea, and the sun's disk is brighter than any cloud.
  tab.resize(704, 594)
  draw_after(tab, 70ms)
  expect seen_at(tab, 128.0, -4.8).r > 250

  tab.set_gpu_drawing(false)
  tab.resize(390, 844)
  wait(140ms)
  if is_by_keys {
    press_keys(tab, "tab", 2)
    tab.press("enter")
  } else {
    tab.tap("Cover the sun")
  }

  draw_after(tab, 1930ms)
  expect tab.color_at(css("canvas"), 360.0, 110.0).g < water.g - 20

  // A lamp that the tap had touched would have been taken from instinct.
  expect tab.is_checked("Leave it to instinct")

  tab.resize(704, 594)
  draw_after(tab, 70ms)
  expect seen_at(tab, 128.0, -4.8).r < 240
}

test "a click or Space on the button covers the sun too, with the nearest cloud" {
  set_time_limit(5m)
  is_by_keys = each(false, true)
  tab = open_page(narrow_window)

  // This window is so narrow that the sun opens beyond its left side.
  tab.resize(130, 594)
  wait(140ms)
  if is_by_keys { tab.press_in("Cover the sun", "space") } else { tab.click("Cover the sun") }
  tab.resize(704, 594)
  draw_after(tab, 1930ms)
  expect seen_at(tab, 71.0, -8.0).r < 240 and seen_at(tab, 114.0, -7.0).r < 170
  expect lamp_count(tab) == 3
}

// Checks the button against a world that has run for as long as the page's, and says what it found.
fn check_way_to_sun(tab: BrowserTab, twin: World) -> Text {
  (sun, sea) = (twin.sky.sun, tab.bounding_box(css("canvas")))
  part = camera.frame(F32(sea.width / sea.height), twin.focus_x)
  from_middle = sun.at.x - (part.top_left.x + part.size.x / 2)
  beyond = from_middle.abs() - part.size.x / 2

  // The page may be a frame or two behind its twin.
  if beyond.abs() < 1 { return "at the edge" }
  expect tab.count(css(".sea button")) == if beyond > 0 { 1 } else { 0 }
  if beyond < 0 { return "in view" }

  (name, side) =
    (if sun.is_moon { "moon" } else { "sun" }, if from_middle < 0 { "left" } else { "right" })
  button = tab.bounding_box("Cover the {name}")
  gap = if side == "left" { button.x } else { sea.width - button.x - button.width }
  expect 0.0 <= gap < 16.0
    and 0.0 <= button.y
    and button.y + button.height < sea.height * 14.0 / 89.0
  expect button.width >= 44.0 and button.height >= 44.0
  expect not tab.bounding_boxes(css(".panel")).any(panel => panel.overlaps(button))
  "{name} to the {side}"
}

test "in any window and at any hour, the sun or moon is in view or has a button at its side" {
  set_time_limit(80m)

  // With fewer than its 20 frames a second, the page's world would fall behind its twin.
  tab = open_page(phone)
  var twin = World.new(), found = Set<Text>()
  for _ in 0..12 { twin.step() }
  for _ in 0..42 {
    for (width, height) in [(390, 844), (240, 1000), (1024, 1300), (1280, 720)] {
      tab.resize(width, height)
      wait(1s)
      for _ in 0..60 { twin.step() }
      way = check_way_to_sun(tab, twin)
      if width == 1280 { expect way == "in view" }
      _ = found.add(way)
    }
  }

  for way in ["sun to the left", "sun to the right", "moon to the left", "moon to the right"] {
    expect found.has(way)
  }
}
