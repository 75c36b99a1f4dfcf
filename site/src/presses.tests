import test_tabs { BrowserTab, css, wait }
import ./page_helpers { comes_to, open_page, phone }
import ./sea_helpers { all_twelve }

with test_tabs

test "a new size, the first panel, a new sea and leaving the list each change the scene" {
  scene = Scene { window_size: (390, 844), has_panels: true, seas_entered: 1, list: :closed }
  listing = Scene { ..scene, list: :open }
  expect not scene.has_changed_from(scene) and not listing.has_changed_from(listing)
  expect not listing.has_changed_from(scene) and scene.has_changed_from(listing)
  expect Scene { ..scene, list: :chosen_from }.has_changed_from(scene)
  for earlier in [
    Scene { ..scene, window_size: (390, 845) },
    Scene { ..scene, has_panels: false },
    Scene { ..scene, seas_entered: 0 },
  ] {
    expect scene.has_changed_from(earlier) and listing.has_changed_from(earlier)
  }
}

// The place is in the window, and `part` is the part of the page that's there.
fn tap_at(tab: BrowserTab, part: Str, x: F64, y: F64) {
  box = tab.bounding_box(css(part))
  tab.finger_down(css(part), x - box.x, y - box.y)
  tab.finger_up()
}

// Lamp 2 isn't remembered, so it shows whether Recall has done anything.
fn open_list_with_a_setting() -> BrowserTab {
  tab = open_page(phone)
  for name in ["Lamp 1", "Remember", "Lamp 2", "Challenges"] { tab.click(name) }
  wait(100ms)
  tab
}

fn recall_in_free_play(tab: BrowserTab) {
  tab.click("Free play")
  wait(100ms)
  tab.click("Recall")
}

test "once Deep blue has been on the screen for a second, a tap where its entry was is Remember" {
  set_time_limit(3m)
  tab = open_list_with_a_setting()
  tap_at(tab, "dialog", 100.0, 669.0)
  wait(1050ms)
  tap_at(tab, ".lamps", 100.0, 669.0)
  recall_in_free_play(tab)
  expect comes_to(tab, all_twelve, "65 62 12")
}

test "a press on the panel that's held while the window changes size changes no lamp and no setting" {
  set_time_limit(10m)
  is_by_mouse = each(false, true)
  tab = open_page(phone)
  for name in ["Lamp 1", "Remember", "Lamp 2"] { tab.click(name) }
  for name in ["Lamp 5", "Brightness", "Remember"] {
    for (width, height) in [(430, 844), (390, 890), (900, 844)] {
      // Any sooner, and this would be dropped as half of a double press.
      tab.resize(390, 844)
      wait(500ms)
      tab.focus(name)

      // On the slider, this is its thumb.
      box = tab.bounding_box(name)
      (x, y) = (8.0 + (box.width - 16.0) * 0.58, box.height / 2.0)
      if is_by_mouse {
        tab.point_at(name, x, y)
        tab.pointer_down()
      } else {
        tab.finger_down(name, x, y)
      }

      tab.resize(width, height)
      wait(50ms)
      moved = tab.bounding_box(name)
      if is_by_mouse {
        tab.point_at(name, x + box.x - moved.x, y + box.y - moved.y)
        tab.pointer_up()
      } else {
        tab.finger_move(name, x + box.x - moved.x, y + box.y - moved.y)
        tab.finger_up()
      }

      expect comes_to(tab, [1, 2, 7, 8, 10], "58 72 22")
    }
  }

  tab.click("Recall")
  expect comes_to(tab, [1, 7, 8, 10], "58 72 22")
}
