import test_tabs { BrowserTab, becomes_true, wait }
import ./challenge { Challenge }
import ./page_helpers {
  click_lamps, figure, lamp_count, large_window, narrow_window, open_page, score_of, set_sliders,
  start, texts_of, visit_again, wait_for_outcome,
}
import ./sea_helpers { all_twelve }

with test_tabs

// ## The best time

test "a reload keeps the best time of a run that's still going, and nothing else" {
  set_time_limit(5m)
  tab = open_page(narrow_window)
  tab.click("Lamp 1")
  tab.type("Green", "70")
  expect becomes_true(12s, () => figure(tab, "Best") == "0:10")

  visit_again(tab)
  expect score_of(tab) == ["0:00", "0:10", "0"]
  expect lamp_count(tab) == 3 and tab.value("Green") == "72"
  expect tab.stored_keys(:local) == ["best-seconds"]

  // A shorter run leaves it alone.
  wait(2s)
  expect score_of(tab) == ["0:02", "0:10", "0"]

  visit_again(tab)
  expect figure(tab, "Best") == "0:10"
}

test "a run that passes the saved time takes its place" {
  set_time_limit(3m)
  tab = open_page(narrow_window)
  tab.store(:local, "best-seconds", "2")
  visit_again(tab)
  expect figure(tab, "Best") == "0:02"

  wait(3300ms)
  visit_again(tab)
  expect score_of(tab) == ["0:00", "0:03", "0"]
}

test "of two tabs, the longer time is kept, though the other runs beside it and is closed last" {
  set_time_limit(6m)
  short = open_page(narrow_window)
  short.hide()
  long = open_page(narrow_window)
  wait(15s)
  short.show()
  expect becomes_true(4s, () => figure(long, "Best") == "0:17")

  long.close()
  expect becomes_true(5s, () => figure(short, "Best") == "0:05")

  short.close()
  expect figure(open_page(narrow_window), "Best") == "0:17"
}

test "with nonsense in place of the saved time, the page starts from 0:00, and saves over it" {
  set_time_limit(3m)
  tab = open_page(narrow_window)
  tab.store(:local, "best-seconds", "\{nonsense")
  visit_again(tab)
  expect score_of(tab) == ["0:00", "0:00", "0"]

  wait(1200ms)
  expect score_of(tab) == ["0:01", "0:01", "0"]
  expect tab.stored(:local, "best-seconds") == "1"
}

test "the largest time that can be read is shown, and the page still plays" {
  set_time_limit(3m)
  tab = open_page(narrow_window)
  tab.store(:local, "best-seconds", "72057594037927936")
  visit_again(tab)
  wait(1200ms)
  expect score_of(tab) == ["0:01", "1200959900632132:16", "0"]
}

test "the page plays on when the browser refuses every save" {
  set_time_limit(3m)
  tab = open_page(narrow_window)
  tab.set_storage_full(true)
  wait(2200ms)
  expect score_of(tab) == ["0:02", "0:02", "0"]
  expect tab.stored_keys(:local) == [] and tab.texts(test_tabs.role(:alert)) == []
}

// ## Records

fn listed_records(tab: BrowserTab) -> List<Text> {
  tab.click("Challenges")
  entries = texts_of(tab, ".record")
  tab.click("Close")
  entries
}

fn play_first_light(tab: BrowserTab, delay: Duration) -> List<Text> {
  wait(delay)
  click_lamps(tab, all_twelve)
  set_sliders(tab, 73, 74, 24)
  wait_for_outcome(tab)
}

test "two tabs keep the faster win for each challenge, and a new visit lists them" {
  set_time_limit(20m)
  one = open_page(large_window)
  other = open_page(large_window)
  expect listed_records(other) == List.filled(5, Text("No record"))

  // The other tab's sea waits behind its list.
  other.click("Challenges")
  start(one, "First light")
  expect play_first_light(one, 4900ms) == ["Won in 24.7 s", "A new record!"]

  one.close()
  other.click("First light")
  wait(100ms)
  expect play_first_light(other, 11s) == ["Won in 31.0 s"]

  start(other, "Too dim")
  wait(4900ms)
  other.resize(130, 594)
  wait(50ms)
  other.click("Cover the sun")
  expect wait_for_outcome(other) == ["Won in 26.0 s", "A new record!"]

  other.close()
  tab = open_page(large_window)
  expect tab.is_visible("Unseen for") and score_of(tab) == ["0:00", "0:00", "0"]
  expect listed_records(tab)
    == ["Record 24.7 s", "No record", "No record", "Record 26.0 s", "No record"]
}

test "with nonsense for records and no room to save, a win is a record, and the same again is a tie" {
  set_time_limit(15m)
  tab = open_page(large_window)
  for challenge in Challenge.all { tab.store(:local, "record-{challenge.name}", "\{nonsense") }
  tab.store(:local, "best-seconds", "754")
  visit_again(tab)
  expect listed_records(tab) == List.filled(5, Text("No record")) and figure(tab, "Best") == "12:34"

  tab.set_storage_full(true)
  start(tab, "First light")
  expect play_first_light(tab, 4900ms) == ["Won in 24.7 s", "A new record!"]
  expect listed_records(tab)[0] == "Record 24.7 s"
    and tab.stored(:local, "record-first_light") == "\{nonsense"

  tab.set_storage_full(false)
  tab.click("Try again")
  wait(100ms)
  expect play_first_light(tab, 4900ms) == ["Won in 24.7 s"]
  expect tab.stored(:local, "record-first_light") == "247"
    and tab.stored(:local, "best-seconds") == "754"
}

test "a win is still called a new record after it has been listed, and after a resize" {
  set_time_limit(10m)
  tab = open_page(large_window)
  start(tab, "Moonlight")
  wait(4900ms)
  set_sliders(tab, 30, 57, 14)
  outcome = wait_for_outcome(tab)
  time = outcome[0].strip_prefix("Won in ") else panic("those sliders win")
  expect outcome[1] == "A new record!"

  tab.click("Challenges")
  wait(100ms)
  expect texts_of(tab, ".record")
    == ["No record", "Record {time}", "No record", "No record", "No record"]

  tab.press("escape")
  tab.resize(390, 844)
  wait(100ms)
  expect texts_of(tab, ".outcome > *") == outcome
}
