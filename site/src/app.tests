import test_tabs { BrowserTab, becomes_true, css, wait }
import ./challenge { Challenge, aim }
import ./page_helpers {
  Device, large_window, narrow_window, open_page, phone, press_keys, small_window, start, texts_of,
}

with test_tabs

test "README.md's example, taken at a newcomer's pace, ends with a hidden fish" {
  set_time_limit(8m)
  tab = open_page(large_window)
  wait(3s)
  expect texts_of(tab, ".verdict") == ["Showing"] and texts_of(tab, ".telltale") == ["dark patch"]
  for lamp in [1, 2, 3, 4, 5, 6, 9, 11, 12] {
    tab.click("Lamp {lamp}")
    wait(500ms)
  }

  // A slider's description ends with the place of its mark.
  for name in ["Brightness", "Green", "Red"] {
    description = tab.attribute(name, "aria-valuetext") else panic("a slider has a description")
    tab.type(name, description.cut_last(' ').1 else panic("that has several words"))
    wait(1s)
  }

  expect becomes_true(3s, () => texts_of(tab, ".verdict") == ["Hidden"])
}

test "a browser with no GPU is told so" {
  tab = test_tabs.open_tab("/")
  expect tab.is_visible("This page needs WebGPU.")
}

// ## Free play's layout

test "in a large window, the panels float clear of the sky, the strip and the fish" {
  set_time_limit(3m)
  tab = open_page(small_window, is_drawn: true)
  tab.set_gpu_drawing(false)
  tab.resize(1246, 623)
  wait(100ms)
  for panel in tab.bounding_boxes(css(".panel")) {
    expect panel.y > 14.0 * 7.0 and panel.y + panel.height < 78.0 * 7.0
    expect panel.x + panel.width < 400.0 or panel.x > 846.0
  }

  label = tab.bounding_box(css(".telltale"))
  expect label.x < 623.0 < label.x + label.width and 78.0 * 7.0 < label.y < 84.0 * 7.0
}

test "in a small window, a slider that Shift+Tab goes back to isn't hidden behind the sea" {
  set_time_limit(3m)
  tab = open_page(narrow_window)
  tab.focus("Count the packets")
  press_keys(tab, "shift+tab", 6)
  expect tab.is_focused("Brightness")
  expect not tab.bounding_box("Brightness").overlaps(tab.bounding_box(css("canvas")))
}

test "in any window, each control is in view while it has the focus, going forward or back" {
  set_time_limit(3m)
  tab = open_page(narrow_window)
  tab.press_in("Remember", "enter")  // "Recall" can't take the focus until then.
  for (width, height) in [(356, 594), (740, 360), (1100, 560)] {
    tab.resize(width, height)
    tab.focus("Lamp 1")
    sea = tab.bounding_box(css("canvas"))
    top = if sea.height < F64(height) { sea.height } else { 0.0 }
    for key in ["tab", "shift+tab"] {
      for _ in 0..19 {
        tab.press(key)
        control = tab.bounding_box(css(":focus"))
        expect top <= control.y + control.height / 2.0 <= F64(height)
      }

      expect tab.is_focused(if key == "tab" { "Count the packets" } else { "Lamp 1" })
    }
  }
}

// ## A challenge's layout

test "at 390 by 844, the sea, the meter and every control fit without scrolling" {
  set_time_limit(5m)
  tab = open_page(phone)
  for challenge in Challenge.all {
    // Free play is longer than the window, and may have been scrolled.
    tab.focus("Count the packets")
    start(tab, challenge.title)
    expect not tab.overflows_horizontally(css("html"))
    expect tab.is_visible("Remember") and tab.is_visible("Recall")
    expect texts_of(tab, ".advice") == [aim(challenge)]

    (page, sea) = (tab.bounding_box(css("main")), tab.bounding_box(css("canvas")))
    expect page.y == 0.0 and page.height <= 844.0 and sea.height > 400.0
    for part in tab.bounding_boxes(css(".panel :is(progress, button, input, summary, .advice)")) {
      expect sea.height <= part.y and part.y + part.height <= 844.0
    }

    tab.click("Free play")
    wait(100ms)
  }
}

// Each part that an attempt needs lies wholly in the window, and none covers another.
fn expect_whole_attempt(tab: BrowserTab, width: Int, height: Int) {
  parts = tab.bounding_boxes(css("canvas, .lamps :is(.advice, button, input, progress, dt)"))
    + [tab.bounding_box(css(".score > :last-child dd"))]
  for k, part in parts {
    expect 0.0 <= part.x and part.x + part.width <= F64(width)
    expect 0.0 <= part.y and part.y + part.height <= F64(height)
    expect not parts[..k].any(other => other.overlaps(part))
  }

  // The picture is neither cut off nor squeezed to a sliver.
  expect parts[0] == tab.bounding_box(css(".sea")) and parts[0].height >= 240.0
}

test "on a phone that shows its browser's bars, each challenge fits, and at 390 by 844 it's as it was" {
  set_time_limit(8m)
  tab = open_page(Device { ..phone, height: 664 })
  for challenge in Challenge.all {
    start(tab, challenge.title)
    for (width, height) in [(390, 664), (360, 640), (390, 844)] {
      tab.resize(width, height)
      expect_whole_attempt(tab, width, height)
    }

    expect tab.bounding_box(css("canvas")).height == 422.0
  }
}

fn scroll_to_the_end(tab: BrowserTab) {
  tab.scroll_by(css(".guide label"), 0.0, 2000.0)
  expect tab.bounding_box(css("main")).y < 0.0
}

test "a challenge fits any upright window from 360 by 640, however the page had been scrolled" {
  set_time_limit(15m)
  tab = open_page(Device { ..phone, width: 360, height: 640 })
  tab.click("Count the packets")
  for challenge in Challenge.all {
    tab.resize(360, 640)
    scroll_to_the_end(tab)
    start(tab, challenge.title)
    expect_whole_attempt(tab, 360, 640)

    // The phone is turned upright from its side, where the meter has to be scrolled to.
    tab.resize(640, 360)
    scroll_to_the_end(tab)
    for (width, height) in [
      (360, 640), (375, 667), (412, 700), (448, 641), (639, 640), (999, 1000),
    ] {
      tab.resize(width, height)
      expect_whole_attempt(tab, width, height)
    }
  }
}
