import test_tabs { becomes_true, css, wait }
import ./page_helpers {
  comes_to, figure, large_window, lit, open_list_and_count, open_page, point_to, score_of, start,
  texts_of, tuning_of,
}

with test_tabs

test "free play waits through 40 seconds of Deep blue, and comes back with its score and packets" {
  set_time_limit(48m)
  tab = open_page(large_window)
  tab.click("Count the packets")
  point_to(tab, 50.0, 10.0)
  tab.pointer_down()
  wait(1s)
  tab.pointer_up()
  expect becomes_true(10s, () => figure(tab, "Unseen for") == "0:10")

  counts = open_list_and_count(tab)
  wait(2s)
  tab.click("Deep blue")
  wait(100ms)
  expect texts_of(tab, ".ledger td") != counts

  tab.click("Show the packets")
  wait(40s)
  expect figure(tab, "Time left") == "0:50"

  tab.click("Free play")
  expect open_list_and_count(tab) == counts

  tab.click("Close")
  expect score_of(tab) == ["0:10", "0:10", "0"] and lit(tab) == [7, 8, 10]
  expect tab.stored(:local, "best-seconds") == "10" and not tab.is_checked("Show the packets")

  wait(1s)
  expect score_of(tab) == ["0:11", "0:11", "0"]
}

test "the packets stay as they were in each new attempt, and free play gets its own choice back" {
  set_time_limit(3m)
  tab = open_page(large_window)
  tab.click("Show the packets")
  start(tab, "Moonlight")
  expect tab.is_checked("Show the packets")

  tab.click("Show the packets")
  tab.click("Try again")
  wait(100ms)
  expect not tab.is_checked("Show the packets")

  start(tab, "Too dim")
  expect not tab.is_checked("Show the packets")

  tab.click("Free play")
  wait(100ms)
  expect tab.is_checked("Show the packets")
}

test "choosing the challenge that's on show starts a fresh attempt" {
  set_time_limit(3m)
  tab = open_page(large_window)
  start(tab, "First light")
  tab.click("Lamp 3")
  tab.type("Red", "9")
  wait(3s)
  expect lit(tab) == [3] and tuning_of(tab) == "50 50 9" and figure(tab, "Time left") == "1:27"

  start(tab, "First light")
  expect lit(tab) == [] and tuning_of(tab) == "50 50 50" and figure(tab, "Time left") == "1:30"
}

// ## Nothing carries over

test "a stroke that's under way doesn't carry over to another sea" {
  set_time_limit(3m)
  tab = open_page(large_window)
  start(tab, "First light")
  tab.finger_down(css("canvas"), 74.5 * 7.0, 38.5 * 7.0)
  wait(100ms)
  expect lit(tab) == [1]

  tab.press_in("Free play", "enter")
  wait(100ms)
  tab.finger_move(css("canvas"), 102.0 * 7.0, 43.0 * 7.0)
  wait(200ms)
  expect lit(tab) == [7, 8, 10] and tuning_of(tab) == "58 72 22"

  // That finger is still down, but no longer shuts out another.
  tab.finger_down(css("canvas"), 74.5 * 7.0, 38.5 * 7.0, finger: 2)
  wait(100ms)
  expect lit(tab) == [1, 7, 8, 10]

  // Nor can a stroke go on behind the list, while the clock is stopped.
  tab.press_in("Challenges", "enter")
  box = tab.bounding_box(css("dialog"))
  tab.finger_move(css("dialog"), 102.0 * 7.0 - box.x, 43.0 * 7.0 - box.y, finger: 2)
  wait(200ms)
  tab.press("escape")
  tab.finger_move(css("canvas"), 103.0 * 7.0, 43.0 * 7.0, finger: 2)
  wait(200ms)
  expect lit(tab) == [1, 7, 8, 10]
}

test "a slider that's being dragged as the sea changes is let go" {
  set_time_limit(3m)
  tab = open_page(large_window)
  start(tab, "Moonlight")
  tab.point_at("Brightness", 40.0, 10.0)
  tab.pointer_down()
  wait(100ms)
  expect tab.value("Brightness") != "73"

  tab.press_in("Free play", "enter")
  wait(100ms)
  tab.point_at("Brightness", 20.0, 10.0)
  tab.pointer_up()
  wait(100ms)
  expect tuning_of(tab) == "58 72 22"
}

test "a press on Recall that's being held as the sea changes is let go" {
  set_time_limit(3m)
  tab = open_page(large_window)
  start(tab, "First light")
  tab.click("Remember")
  tab.point_at("Recall", 20.0, 10.0)
  tab.pointer_down()
  tab.press_in("Free play", "enter")
  wait(100ms)
  tab.point_at("Recall", 20.0, 10.0)
  tab.pointer_up()
  expect comes_to(tab, [7, 8, 10], "58 72 22")
}

test "orders that are still waiting behind a quick tap don't carry over to another sea" {
  set_time_limit(3m)
  tab = open_page(large_window)
  start(tab, "First light")
  tab.tap(css("canvas"))
  tab.click("Lamp 3")
  tab.type("Green", "9")
  expect tab.attribute("Lamp 3", "aria-pressed") == "false"

  tab.click("Free play")
  wait(300ms)
  expect lit(tab) == [7, 8, 10] and tuning_of(tab) == "58 72 22"
}
