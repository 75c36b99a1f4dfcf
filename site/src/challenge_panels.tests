import test_tabs { BrowserTab, becomes_true, css, wait }
import ./page_helpers {
  figure, large_window, lit, open_page, point_to, press_keys, score_of, start, texts_of, tuning_of,
}

with test_tabs

fn level_of(tab: BrowserTab) -> Text? { tab.attribute(css("progress"), "value") }

test "each challenge shows its name, its aim and its lamps, and offers only what may be done" {
  set_time_limit(5m)
  tab = open_page(large_window)
  expect not tab.is_visible("Try again") and not tab.is_visible("Free play")

  tab.click("Challenges")
  (titles, aims) = (texts_of(tab, "dialog strong"), texts_of(tab, "dialog .aim"))
  expect titles == ["First light", "Moonlight", "Eight lamps", "Too dim", "Deep blue"]
  expect aims[1] == "Tune the lamps to hide the fish under the moon. Dawn comes with 0:35 left."

  tab.click("Close")
  for k, (tuning, sockets, is_stuck, guide) in [
    ("50 50 50", 12, false, "Tap the belly to place lamps"),
    ("73 74 24", 0, false, ""),
    ("73 74 24", 12, false, "Tap the belly to place lamps"),
    ("48 74 24", 0, true, "Drag a cloud over the sun"),
    ("65 62 12", 0, true, "Drag the fish to another depth"),
  ] {
    start(tab, titles[k])
    expect texts_of(tab, ".score dt").first() == titles[k] and texts_of(tab, ".advice") == [aims[k]]
    expect texts_of(tab, ".score dt").last() == "Time left"
    expect figure(tab, "Time left") == "1:30" and level_of(tab) == "0"
    expect texts_of(tab, ".verdict") == ["Showing"] and tab.is_visible("Lamps left") == (k == 2)
    expect tuning_of(tab) == tuning and tab.is_disabled("Green") == is_stuck
    expect tab.count(css(".sockets button")) == sockets
      and texts_of(tab, ".guide li").join("") == guide
    expect not tab.is_visible("Leave it to instinct") and not tab.is_visible("Unseen for")

    // This window is so narrow that the sun or moon is beyond its left side.
    tab.resize(90, 594)
    wait(100ms)
    expect tab.count(css(".sun-button")) == if titles[k] == "Too dim" { 1 } else { 0 }

    tab.resize(1232, 623)
  }
}

test "Eight lamps counts down the lamps that are left, and refuses a ninth" {
  set_time_limit(3m)
  tab = open_page(large_window)
  start(tab, "Eight lamps")
  expect texts_of(tab, ".score dt") == ["Eight lamps", "Lamps left", "Time left"]
  expect figure(tab, "Lamps left") == "8"

  point_to(tab, 102.0, 29.0)
  tab.pointer_down()
  point_to(tab, 74.0, 24.5)
  tab.pointer_up()
  wait(200ms)
  expect lit(tab) == [5, 6, 7, 8, 9, 10, 11, 12] and figure(tab, "Lamps left") == "0"
  expect tab.is_disabled("Lamp 1")

  tab.click("Lamp 12")
  wait(100ms)
  expect figure(tab, "Lamps left") == "1"

  tab.click("Lamp 1")
  wait(100ms)
  expect lit(tab) == [1, 5, 6, 7, 8, 9, 10, 11]
}

test "left alone, an attempt is lost at 90 seconds, not counting those when the list was open" {
  set_time_limit(60m)
  tab = open_page(large_window)
  start(tab, "Eight lamps")
  tab.click("Challenges")
  wait(3s)
  tab.press("escape")
  wait(89_500ms)
  expect figure(tab, "Time left") == "0:01" and not tab.is_visible("Out of time")

  wait(600ms)
  expect tab.is_visible("Out of time") and figure(tab, "Time left") == "0:00"
  expect tab.is_visible("Spread the lamps from tail to chin, and set them brighter than the mark.")
  expect tab.is_disabled("Lamp 1")
    and tab.is_disabled("Brightness")
    and tab.stored_keys(:local) == []

  point_to(tab, 88.0, 30.0)
  tab.pointer_down()
  point_to(tab, 120.0, 30.0)
  wait(200ms)
  expect lit(tab) == [] and tuning_of(tab) == "73 74 24"

  tab.pointer_up()
  tab.click("Free play")
  wait(100ms)
  expect score_of(tab) == ["0:00", "0:00", "0"]
}

test "the keys alone can choose Deep blue, win it, try again and go back to free play" {
  set_time_limit(10m)
  tab = open_page(large_window)
  press_keys(tab, "tab", 2)
  tab.press("enter")
  press_keys(tab, "tab", 4)
  tab.press("enter")
  wait(100ms)
  expect tab.is_focused("Challenges") and tab.is_visible("Deep blue")

  // The ring starts at (88, 8.25), and each arrow goes two cells. This presses on the belly.
  press_keys(tab, "shift+tab", 2)
  press_keys(tab, "down", 11)
  tab.key_down("space")
  press_keys(tab, "down", 7)
  wait(10s)
  expect 100 < (level_of(tab)?.to_int() else 0) < 300
  expect becomes_true(20s, () => tab.is_visible(css(".outcome .won")))

  // Space is still held, and doesn't start another attempt.
  tab.key_repeat("space")
  tab.key_up("space")
  wait(100ms)
  expect level_of(tab) == "450" and tab.is_focused(css(".outcome"))

  tab.press("tab")
  tab.press("enter")
  wait(100ms)
  expect level_of(tab) == "0" and not tab.is_visible(css(".outcome"))

  press_keys(tab, "tab", 2)
  tab.press("enter")
  wait(100ms)
  expect tab.is_visible("Unseen for") and tab.is_focused("Challenges")
}
