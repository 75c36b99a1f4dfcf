import test_tabs { BrowserTab, becomes_true, css, wait }
import ./page_helpers {
  Device, click_lamps, comes_to, figure, large_window, lit, open_list_and_count, open_page, phone,
  phone_on_its_side, point_to, press_keys, score_of, set_sliders, start, texts_of, tuning_of,
  visit_again, wait_for_outcome,
}
import ./sea_helpers { all_twelve, spread_out }

with test_tabs

fn level_of(tab: BrowserTab) -> Text? { tab.attribute(css("progress"), "value") }

test "each challenge shows its name, its aim and its lamps, and offers only what may be done" {
  set_time_limit(5m)
  tab = open_page(large_window)
  expect not tab.is_visible("Try again") and not tab.is_visible("Free play")

  tab.click("Challenges")
  (titles, aims) = (texts_of(tab, "dialog strong"), texts_of(tab, "dialog .aim"))
  expect titles == ["First light", "Moonlight", "Eight lamps", "Too dim", "Deep blue"]
  expect aims[1] == "Tune the lamps to hide the fish under the moon. Dawn comes with 0:35 left."

  tab.click("Close")
  for k, (tuning, sockets, is_stuck, guide) in [
    ("50 50 50", 12, false, "Tap the belly to place lamps"),
    ("73 74 24", 0, false, ""),
    ("73 74 24", 12, false, "Tap the belly to place lamps"),
    ("48 74 24", 0, true, "Drag a cloud over the sun"),
    ("65 62 12", 0, true, "Drag the fish to another depth"),
  ] {
    start(tab, titles[k])
    expect texts_of(tab, ".score dt").first() == titles[k] and texts_of(tab, ".advice") == [aims[k]]
    expect figure(tab, "Time left") == "1:30" and level_of(tab) == "0"
    expect texts_of(tab, ".verdict") == ["Showing"] and tab.is_visible("Lamps left") == (k == 2)
    expect tuning_of(tab) == tuning and tab.is_disabled("Green") == is_stuck
    expect tab.count(css(".sockets button")) == sockets
      and texts_of(tab, ".guide li").join("") == guide
    expect not tab.is_visible("Leave it to instinct") and not tab.is_visible("Unseen for")

    // This window is so narrow that the sun or moon is beyond its left side.
    tab.resize(90, 594)
    wait(100ms)
    expect tab.count(css(".sun-button")) == if titles[k] == "Too dim" { 1 } else { 0 }

    tab.resize(1232, 623)
  }
}

test "Eight lamps counts down the lamps that are left, and refuses a ninth" {
  set_time_limit(3m)
  tab = open_page(large_window)
  start(tab, "Eight lamps")
  expect figure(tab, "Lamps left") == "8"

  point_to(tab, 102.0, 29.0)
  tab.pointer_down()
  point_to(tab, 74.0, 24.5)
  tab.pointer_up()
  wait(200ms)
  expect lit(tab) == [5, 6, 7, 8, 9, 10, 11, 12] and figure(tab, "Lamps left") == "0"
  expect tab.is_disabled("Lamp 1")

  tab.click("Lamp 12")
  wait(100ms)
  expect figure(tab, "Lamps left") == "1"

  tab.click("Lamp 1")
  wait(100ms)
  expect lit(tab) == [1, 5, 6, 7, 8, 9, 10, 11]
}

test "free play waits through 40 seconds of Deep blue, and comes back with its score and packets" {
  set_time_limit(48m)
  tab = open_page(large_window)
  tab.click("Count the packets")
  point_to(tab, 50.0, 10.0)
  tab.pointer_down()
  wait(1s)
  tab.pointer_up()
  expect becomes_true(10s, () => figure(tab, "Unseen for") == "0:10")

  counts = open_list_and_count(tab)
  wait(2s)
  tab.click("Deep blue")
  wait(100ms)
  expect texts_of(tab, ".ledger td") != counts

  tab.click("Show the packets")
  wait(40s)
  expect figure(tab, "Time left") == "0:50"

  tab.click("Free play")
  expect open_list_and_count(tab) == counts

  tab.click("Close")
  expect score_of(tab) == ["0:10", "0:10", "0"] and lit(tab) == [7, 8, 10]
  expect tab.stored(:local, "best-seconds") == "10" and not tab.is_checked("Show the packets")

  wait(1s)
  expect score_of(tab) == ["0:11", "0:11", "0"]
}

test "left alone, an attempt is lost at 90 seconds, not counting those when the list was open" {
  set_time_limit(60m)
  tab = open_page(large_window)
  start(tab, "Eight lamps")
  tab.click("Challenges")
  wait(3s)
  tab.press("escape")
  wait(89_500ms)
  expect figure(tab, "Time left") == "0:01" and not tab.is_visible("Out of time")

  wait(600ms)
  expect tab.is_visible("Out of time") and figure(tab, "Time left") == "0:00"
  expect tab.is_visible("Spread the lamps from tail to chin, and set them brighter than the mark.")
  expect tab.is_disabled("Lamp 1")
    and tab.is_disabled("Brightness")
    and tab.stored_keys(:local) == []

  point_to(tab, 88.0, 30.0)
  tab.pointer_down()
  point_to(tab, 120.0, 30.0)
  wait(200ms)
  expect lit(tab) == [] and tuning_of(tab) == "73 74 24"

  tab.pointer_up()
  tab.click("Free play")
  wait(100ms)
  expect score_of(tab) == ["0:00", "0:00", "0"]
}

test "the keys alone can choose Deep blue, win it, try again and go back to free play" {
  set_time_limit(10m)
  tab = open_page(large_window)
  press_keys(tab, "tab", 2)
  tab.press("enter")
  press_keys(tab, "tab", 4)
  tab.press("enter")
  wait(100ms)
  expect tab.is_focused("Challenges") and tab.is_visible("Deep blue")

  // The ring starts at (88, 8.25), and each arrow goes two cells. This presses on the belly.
  press_keys(tab, "shift+tab", 2)
  press_keys(tab, "down", 11)
  tab.key_down("space")
  press_keys(tab, "down", 7)
  wait(10s)
  expect 100 < (level_of(tab)?.to_int() else 0) < 300
  expect becomes_true(20s, () => tab.is_visible(css(".outcome .won")))

  // Space is still held, and doesn't start another attempt.
  tab.key_repeat("space")
  tab.key_up("space")
  wait(100ms)
  expect level_of(tab) == "450" and tab.is_focused(css(".outcome"))

  tab.press("tab")
  tab.press("enter")
  wait(100ms)
  expect level_of(tab) == "0" and not tab.is_visible(css(".outcome"))

  press_keys(tab, "tab", 2)
  tab.press("enter")
  wait(100ms)
  expect tab.is_visible("Unseen for") and tab.is_focused("Challenges")
}

test "a stroke that's under way doesn't carry over to another sea" {
  set_time_limit(3m)
  tab = open_page(large_window)
  start(tab, "First light")
  tab.finger_down(css("canvas"), 74.5 * 7.0, 38.5 * 7.0)
  wait(100ms)
  expect lit(tab) == [1]

  tab.press_in("Free play", "enter")
  wait(100ms)
  tab.finger_move(css("canvas"), 102.0 * 7.0, 43.0 * 7.0)
  wait(200ms)
  expect lit(tab) == [7, 8, 10] and tuning_of(tab) == "58 72 22"

  // That finger is still down, but no longer shuts out another.
  tab.finger_down(css("canvas"), 74.5 * 7.0, 38.5 * 7.0, finger: 2)
  wait(100ms)
  expect lit(tab) == [1, 7, 8, 10]

  // Nor can a stroke go on behind the list, while the clock is stopped.
  tab.press_in("Challenges", "enter")
  list = tab.bounding_box(css("dialog"))
  tab.finger_move(css("dialog"), 102.0 * 7.0 - list.x, 43.0 * 7.0 - list.y, finger: 2)
  wait(200ms)
  tab.press("escape")
  tab.finger_move(css("canvas"), 103.0 * 7.0, 43.0 * 7.0, finger: 2)
  wait(200ms)
  expect lit(tab) == [1, 7, 8, 10]
}

test "a slider that's being dragged as the sea changes is let go" {
  set_time_limit(3m)
  tab = open_page(large_window)
  start(tab, "Moonlight")
  tab.point_at("Brightness", 40.0, 10.0)
  tab.pointer_down()
  wait(100ms)
  expect tab.value("Brightness") != "73"

  tab.press_in("Free play", "enter")
  wait(100ms)
  tab.point_at("Brightness", 20.0, 10.0)
  tab.pointer_up()
  wait(100ms)
  expect tuning_of(tab) == "58 72 22"
}

test "orders that are still waiting behind a quick tap don't carry over to another sea" {
  set_time_limit(3m)
  tab = open_page(large_window)
  start(tab, "First light")
  tab.tap(css("canvas"))
  tab.click("Lamp 3")
  tab.type("Green", "9")
  expect tab.attribute("Lamp 3", "aria-pressed") == "false"

  tab.click("Free play")
  wait(300ms)
  expect lit(tab) == [7, 8, 10] and tuning_of(tab) == "58 72 22"
}

test "at 390 by 844, the sea, the meter and every control fit without scrolling" {
  set_time_limit(5m)
  tab = open_page(phone)
  for challenge in Challenge.all {
    // Free play is longer than the window, and may have been scrolled.
    tab.focus("Count the packets")
    start(tab, challenge.title)
    expect not tab.overflows_horizontally(css("html"))
    expect tab.is_visible("Remember") and tab.is_visible("Recall")
    expect texts_of(tab, ".advice") == [aim(challenge)]

    (page, sea) = (tab.bounding_box(css("main")), tab.bounding_box(css("canvas")))
    expect page.y == 0.0 and page.height <= 844.0 and sea.height > 400.0
    for part in tab.bounding_boxes(css(".panel :is(progress, button, input, summary, .advice)")) {
      expect sea.height <= part.y and part.y + part.height <= 844.0
    }

    tab.click("Free play")
    wait(100ms)
  }
}

// Each part that an attempt needs lies wholly in the window, and none covers another.
fn expect_whole_attempt(tab: BrowserTab, width: Int, height: Int) {
  parts = tab.bounding_boxes(css("canvas, .lamps :is(.advice, button, input, progress, dt)"))
    + [tab.bounding_box(css(".score > :last-child dd"))]
  for k, part in parts {
    expect 0.0 <= part.x and part.x + part.width <= F64(width)
    expect 0.0 <= part.y and part.y + part.height <= F64(height)
    expect not parts[..k].any(other => other.overlaps(part))
  }

  // The picture is neither cut off nor squeezed to a sliver.
  expect parts[0] == tab.bounding_box(css(".sea")) and parts[0].height >= 240.0
}

test "on a phone that shows its browser's bars, each challenge fits, and at 390 by 844 it's as it was" {
  set_time_limit(8m)
  tab = open_page(Device { ..phone, height: 664 })
  for challenge in Challenge.all {
    start(tab, challenge.title)
    for (width, height) in [(390, 664), (360, 640), (390, 844)] {
      tab.resize(width, height)
      expect_whole_attempt(tab, width, height)
    }

    expect tab.bounding_box(css("canvas")).height == 422.0
  }
}

fn scroll_to_the_end(tab: BrowserTab) {
  tab.scroll_by(css(".guide label"), 0.0, 2000.0)
  expect tab.bounding_box(css("main")).y < 0.0
}

test "a challenge fits any upright window from 360 by 640, however the page had been scrolled" {
  set_time_limit(15m)
  tab = open_page(Device { ..phone, width: 360, height: 640 })
  tab.click("Count the packets")
  for challenge in Challenge.all {
    tab.resize(360, 640)
    scroll_to_the_end(tab)
    start(tab, challenge.title)
    expect_whole_attempt(tab, 360, 640)

    // The phone is turned upright from its side, where the meter has to be scrolled to.
    tab.resize(640, 360)
    scroll_to_the_end(tab)
    for (width, height) in [
      (360, 640), (375, 667), (412, 700), (448, 641), (639, 640), (999, 1000),
    ] {
      tab.resize(width, height)
      expect_whole_attempt(tab, width, height)
    }
  }
}

fn listed_records(tab: BrowserTab) -> List<Text> {
  tab.click("Challenges")
  records = texts_of(tab, ".record")
  tab.click("Close")
  records
}

fn play_first_light(tab: BrowserTab, delay: Duration) -> List<Text> {
  wait(delay)
  click_lamps(tab, all_twelve)
  set_sliders(tab, 73, 74, 24)
  wait_for_outcome(tab)
}

test "two tabs keep the faster win for each challenge, and a new visit lists them" {
  set_time_limit(20m)
  one = open_page(large_window)
  other = open_page(large_window)
  expect listed_records(other) == List.filled(5, Text("No record"))

  // The other tab's sea waits behind its list.
  other.click("Challenges")
  start(one, "First light")
  expect play_first_light(one, 4900ms) == ["Won in 24.7 s", "A new record!"]

  one.close()
  other.click("First light")
  wait(100ms)
  expect play_first_light(other, 11s) == ["Won in 31.0 s"]

  start(other, "Too dim")
  wait(4900ms)
  other.resize(130, 594)
  wait(50ms)
  other.click("Cover the sun")
  expect wait_for_outcome(other) == ["Won in 26.0 s", "A new record!"]

  other.close()
  tab = open_page(large_window)
  expect tab.is_visible("Unseen for") and score_of(tab) == ["0:00", "0:00", "0"]
  expect listed_records(tab)
    == ["Record 24.7 s", "No record", "No record", "Record 26.0 s", "No record"]
}

test "with nonsense for records and no room to save, a win is a record, and the same again is a tie" {
  set_time_limit(15m)
  tab = open_page(large_window)
  for challenge in Challenge.all { tab.store(:local, "record-{challenge.name}", "\{nonsense") }
  tab.store(:local, "best-seconds", "754")
  visit_again(tab)
  expect listed_records(tab) == List.filled(5, Text("No record")) and figure(tab, "Best") == "12:34"

  tab.set_storage_full(true)
  start(tab, "First light")
  expect play_first_light(tab, 4900ms) == ["Won in 24.7 s", "A new record!"]
  expect listed_records(tab)[0] == "Record 24.7 s"
    and tab.stored(:local, "record-first_light") == "\{nonsense"

  tab.set_storage_full(false)
  tab.click("Try again")
  wait(100ms)
  expect play_first_light(tab, 4900ms) == ["Won in 24.7 s"]
  expect tab.stored(:local, "record-first_light") == "247"
    and tab.stored(:local, "best-seconds") == "754"
}

test "while the GPU is away, an attempt waits, and has its own packet counts" {
  set_time_limit(3m)
  tab = open_page(large_window)
  tab.click("Count the packets")
  tab.lose_gpu(missing_for: 1m)
  counts = open_list_and_count(tab)
  tab.click("Moonlight")
  wait(2s)
  expect figure(tab, "Time left") == "1:30" and texts_of(tab, ".ledger td") != counts
}

// ## Remember and Recall

test "Recall puts back what was remembered, as often as it's pressed, until a reload" {
  set_time_limit(3m)
  tab = open_page(large_window)
  expect tab.is_disabled("Recall")

  tab.click("Remember")
  click_lamps(tab, [1, 2, 3, 4, 5, 6, 9, 11, 12])
  set_sliders(tab, 90, 40, 10)
  expect comes_to(tab, all_twelve, "90 40 10")

  tab.click("Recall")
  expect comes_to(tab, [7, 8, 10], "58 72 22")

  tab.click("Lamp 1")
  expect comes_to(tab, [1, 7, 8, 10], "58 72 22")

  tab.click("Recall")
  expect comes_to(tab, [7, 8, 10], "58 72 22")

  visit_again(tab)
  expect tab.is_disabled("Recall") and tab.stored_keys(:local).all(key => key == "best-seconds")
}

test "by keyboard, Remember leaves instinct on, and Recall takes the lamps back from it" {
  set_time_limit(3m)
  tab = open_page(large_window)
  tab.press_in("Leave it to instinct", "space")
  tab.press("tab")
  tab.press("enter")
  wait(2s)
  expect tab.is_focused("Remember") and tab.is_checked("Leave it to instinct")
  expect lit(tab).size > 3 and tab.value("Brightness") == "73"

  tab.press("tab")
  tab.press("space")
  expect comes_to(tab, [7, 8, 10], "58 72 22") and not tab.is_checked("Leave it to instinct")
  expect tab.is_focused("Recall") and score_of(tab) == ["0:02", "0:02", "0"]
}

test "a setting from free play wins First light, and that's a record" {
  set_time_limit(10m)
  tab = open_page(large_window)
  click_lamps(tab, [1, 2, 3, 4, 5, 6, 9, 11, 12])
  set_sliders(tab, 73, 74, 24)
  tab.click("Remember")
  start(tab, "First light")
  wait(4900ms)
  expect lit(tab) == [] and tuning_of(tab) == "50 50 50"

  tab.click("Recall")
  expect wait_for_outcome(tab) == ["Won in 24.7 s", "A new record!"]
  expect tab.stored(:local, "record-first_light") == "247"
}

test "the lamps that won Eight lamps can be remembered afterward, for another try and for free play" {
  set_time_limit(10m)
  tab = open_page(large_window)
  start(tab, "Eight lamps")
  wait(4900ms)
  click_lamps(tab, spread_out)
  set_sliders(tab, 86, 74, 24)
  expect wait_for_outcome(tab)[0].starts_with("Won in")

  tab.click("Remember")
  expect comes_to(tab, spread_out, "86 74 24") and tab.is_disabled("Recall")

  tab.click("Try again")
  expect comes_to(tab, [], "73 74 24")

  click_lamps(tab, [3, 4, 5, 6, 7, 8, 9, 10])
  expect comes_to(tab, [3, 4, 5, 6, 7, 8, 9, 10], "73 74 24")

  tab.click("Recall")
  expect comes_to(tab, spread_out, "86 74 24")

  tab.click("Free play")
  expect comes_to(tab, [7, 8, 10], "58 72 22")

  tab.click("Recall")
  expect comes_to(tab, spread_out, "86 74 24")

  click_lamps(tab, spread_out)
  tab.click("Remember")
  tab.click("Lamp 5")
  expect comes_to(tab, [5], "86 74 24")

  tab.click("Recall")
  expect comes_to(tab, [], "86 74 24")
}

test "Recall keeps to each challenge's limits, and Remember works even where the lamps are stuck" {
  set_time_limit(3m)
  tab = open_page(large_window)
  tab.click("Remember")
  start(tab, "Moonlight")
  tab.click("Recall")
  wait(100ms)
  expect tuning_of(tab) == "58 72 22"

  for title in ["Too dim", "Deep blue"] {
    start(tab, title)
    expect tab.is_disabled("Recall")
  }

  tab.click("Remember")
  start(tab, "Eight lamps")
  tab.click("Recall")
  expect comes_to(tab, [1, 2, 3, 4, 5, 6, 7, 8], "65 62 12")

  tab.click("Free play")
  wait(100ms)
  tab.click("Recall")
  expect comes_to(tab, all_twelve, "65 62 12")
}

test "Remember and Recall take their turn among presses that all come before the next frame" {
  set_time_limit(3m)
  tab = open_page(large_window)
  tab.click("Lamp 1")
  tab.click("Remember")
  set_sliders(tab, 1, 2, 3)
  tab.click("Lamp 2")
  tab.click("Recall")
  tab.type("Red", "9")
  expect comes_to(tab, [1, 7, 8, 10], "58 72 9")

  // These wait behind a quick tap on the water, and the sea changes before they're due.
  start(tab, "First light")
  point_to(tab, 130.0, 45.0)
  tab.pointer_down()
  tab.pointer_up()
  tab.click("Lamp 3")
  tab.click("Remember")
  expect lit(tab) == []

  tab.click("Free play")
  expect comes_to(tab, [1, 7, 8, 10], "58 72 9")

  tab.click("Recall")
  expect comes_to(tab, [3], "50 50 50")
}

test "a press on Recall that's being held as the sea changes is let go" {
  set_time_limit(3m)
  tab = open_page(large_window)
  start(tab, "First light")
  tab.click("Remember")
  tab.point_at("Recall", 20.0, 10.0)
  tab.pointer_down()
  tab.press_in("Free play", "enter")
  wait(100ms)
  tab.point_at("Recall", 20.0, 10.0)
  tab.pointer_up()
  expect comes_to(tab, [7, 8, 10], "58 72 22")
}

// ## Taps that were meant for the list

// The place is in the window, and `part` is the part of the page that's there.
fn tap_at(tab: BrowserTab, part: Str, x: F64, y: F64) {
  box = tab.bounding_box(css(part))
  tab.finger_down(css(part), x - box.x, y - box.y)
  tab.finger_up()
}

// Lamp 2 isn't remembered, so it shows whether Recall has done anything.
fn open_list_with_a_setting() -> BrowserTab {
  tab = open_page(phone)
  for name in ["Lamp 1", "Remember", "Lamp 2", "Challenges"] { tab.click(name) }
  wait(100ms)
  tab
}

fn recall_in_free_play(tab: BrowserTab) {
  tab.click("Free play")
  wait(100ms)
  tab.click("Recall")
}

test "once Deep blue has been on the screen for a second, a tap where its entry was is Remember" {
  set_time_limit(3m)
  tab = open_list_with_a_setting()
  tap_at(tab, "dialog", 100.0, 669.0)
  wait(1050ms)
  tap_at(tab, ".lamps", 100.0, 669.0)
  recall_in_free_play(tab)
  expect comes_to(tab, all_twelve, "65 62 12")
}

// ## A window that changes size

test "turning the phone under a still finger removes only its lamp, and a new stroke then works" {
  set_time_limit(3m)
  tab = open_page(phone)
  click_lamps(tab, [1, 2, 3, 4, 5, 6, 9, 11, 12])
  tab.finger_down(css("canvas"), 222.0, 264.0)
  wait(200ms)
  tab.resize(844, 390)
  wait(1s)
  tab.finger_up()
  expect comes_to(tab, [1, 2, 3, 4, 5, 6, 7, 9, 10, 11, 12], "58 72 22")

  tab.finger_down(css("canvas"), 390.0, 101.0)
  tab.finger_move(css("canvas"), 480.0, 115.0)
  tab.finger_up()
  expect comes_to(tab, [], "58 72 22")
}

test "turning the phone under a still finger leaves the fish within five columns" {
  set_time_limit(3m)
  tab = open_page(phone)
  start(tab, "Deep blue")
  tab.finger_down(css("canvas"), 240.0, 185.0)
  wait(200ms)
  tab.resize(844, 390)
  wait(2s)
  tab.finger_up()

  // It was at column 88, which is the window's middle, and reaches 15 columns to each side.
  cell = 195.0 / 89.0
  for columns in [-10.0, 10.0] {
    tab.point_at(css("canvas"), 422.0 + columns * cell, 38.3 * cell)
    wait(100ms)
    expect tab.count(css("canvas.over-movable")) == 1
  }
}

// The packets tell any two seas apart, since a cloud, the fish, a lamp and silt all change them.
// The phone is turned and turned back, and the browser may say again where the finger is.
fn sea_after_turning(x: F64, y: F64, is_lifted_first: Bool) -> List<Text> {
  tab = open_page(phone)
  tab.press_in("Count the packets", "enter")
  tab.finger_down(css("canvas"), x, y)
  wait(200ms)
  if is_lifted_first { tab.finger_up() }
  for (width, height) in [(844, 390), (390, 760)] {
    tab.resize(width, height)
    if not is_lifted_first { tab.finger_move(css("canvas"), x, y + 0.5) }
    wait(500ms)
  }

  sea = texts_of(tab, ".ledger td") + lit(tab).map(lamp => "{lamp}")
  expect sea.size > 16
  tab.close()
  sea
}

test "whatever a still finger holds in the picture, a new size does no more than lifting it would" {
  set_time_limit(10m)

  // These are a cloud, the fish, a lamp, an empty socket and the water.
  (x, y) = each((330.0, 42.0), (220.0, 215.0), (222.0, 264.0), (159.0, 230.0), (320.0, 130.0))
  expect sea_after_turning(x, y, false) == sea_after_turning(x, y, true)
}

test "a press on the panel that's held while the window changes size changes no lamp and no setting" {
  set_time_limit(10m)
  is_by_mouse = each(false, true)
  tab = open_page(phone)
  for name in ["Lamp 1", "Remember", "Lamp 2"] { tab.click(name) }
  for name in ["Lamp 5", "Brightness", "Remember"] {
    for (width, height) in [(430, 844), (390, 890), (900, 844)] {
      // Any sooner, and this would be dropped as half of a double press.
      tab.resize(390, 844)
      wait(500ms)
      tab.focus(name)

      // On the slider, this is its thumb.
      box = tab.bounding_box(name)
      (x, y) = (8.0 + (box.width - 16.0) * 0.58, box.height / 2.0)
      if is_by_mouse {
        tab.point_at(name, x, y)
        tab.pointer_down()
      } else {
        tab.finger_down(name, x, y)
      }

      tab.resize(width, height)
      wait(50ms)
      moved = tab.bounding_box(name)
      if is_by_mouse {
        tab.point_at(name, x + box.x - moved.x, y + box.y - moved.y)
        tab.pointer_up()
      } else {
        tab.finger_move(name, x + box.x - moved.x, y + box.y - moved.y)
        tab.finger_up()
      }

      expect comes_to(tab, [1, 2, 7, 8, 10], "58 72 22")
    }
  }

  tab.click("Recall")
  expect comes_to(tab, [1, 7, 8, 10], "58 72 22")
}

// ## The strip's labels

// They lie from left to right within the picture, and none covers another or the caption.
fn readable_labels(tab: BrowserTab) -> List<Text> {
  (picture, caption) = (tab.bounding_box(css("canvas")), tab.bounding_box(css(".caption")))
  var edge = max((picture.width - picture.height * 176.0 / 89.0) / 2.0, 0.0)
  end = picture.width - edge
  for label in tab.bounding_boxes(css(".telltale")) {
    expect edge <= label.x and label.x + label.width <= end and not label.overlaps(caption)
    edge = label.x + label.width
  }

  texts_of(tab, ".telltale")
}

test "a dark patch and a bright one that are side by side both have their whole labels" {
  set_time_limit(3m)
  tab = open_page(phone)
  start(tab, "Eight lamps")
  click_lamps(tab, [7, 8, 9, 10, 11, 12])
  tab.type("Brightness", "90")
  wait(2s)
  expect readable_labels(tab) == ["dark patch", "bright patch"]

  tab.resize(844, 390)
  expect readable_labels(tab) == ["dark patch", "bright patch"]
}

test "silt's shadow, the fish's and the water between them each have a whole label" {
  set_time_limit(3m)
  tab = open_page(phone_on_its_side)
  wait(1800ms)
  tab.finger_down(css("canvas"), 250.0, 90.0)
  wait(2s)
  tab.finger_up()
  expect readable_labels(tab) == ["dark patch", "bright patch", "dark patch"]

  // In this window, the labels share a line with the caption.
  tab.resize(1100, 540)
  expect readable_labels(tab) == ["dark patch", "bright patch", "dark patch"]
}

test "a patch has a whole label while any of it is in the picture, and none once it's out" {
  set_time_limit(3m)
  tab = open_page(phone_on_its_side)
  wait(1800ms)
  tab.finger_down(css("canvas"), 250.0, 90.0)
  wait(2s)
  tab.finger_up()

  // The silt's shadow is near column 23, and the bright patch is from about 48 to 65.
  tab.resize(390, 844)
  expect readable_labels(tab) == ["bright patch", "dark patch"]

  tab.resize(220, 844)
  expect readable_labels(tab) == ["dark patch"]

  // Both are in this picture, but there's only room for the wider one's label.
  tab.resize(200, 390)
  expect readable_labels(tab) == ["dark patch"]
}
