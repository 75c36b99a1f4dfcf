import test_tabs { BrowserTab, css, wait }
import ./page_helpers { click_lamps, open_page, phone, phone_on_its_side, start, texts_of }

with test_tabs

// They lie from left to right within the picture, and none covers another or the caption.
fn readable_labels(tab: BrowserTab) -> List<Text> {
  (picture, caption) = (tab.bounding_box(css("canvas")), tab.bounding_box(css(".caption")))
  var edge = max((picture.width - picture.height * 176.0 / 89.0) / 2.0, 0.0)
  end = picture.width - edge
  for label in tab.bounding_boxes(css(".telltale")) {
    expect edge <= label.x and label.x + label.width <= end and not label.overlaps(caption)
    edge = label.x + label.width
  }

  texts_of(tab, ".telltale")
}

test "a dark patch and a bright one that are side by side both have their whole labels" {
  set_time_limit(3m)
  tab = open_page(phone)
  start(tab, "Eight lamps")
  click_lamps(tab, [7, 8, 9, 10, 11, 12])
  tab.type("Brightness", "90")
  wait(2s)
  expect readable_labels(tab) == ["dark patch", "bright patch"]

  tab.resize(844, 390)
  expect readable_labels(tab) == ["dark patch", "bright patch"]
}

test "silt's shadow, the fish's and the water between them each have a whole label" {
  set_time_limit(3m)
  tab = open_page(phone_on_its_side)
  wait(1800ms)
  tab.finger_down(css("canvas"), 250.0, 90.0)
  wait(2s)
  tab.finger_up()
  expect readable_labels(tab) == ["dark patch", "bright patch", "dark patch"]

  // In this window, the labels share a line with the caption.
  tab.resize(1100, 540)
  expect readable_labels(tab) == ["dark patch", "bright patch", "dark patch"]
}

test "a patch has a whole label while any of it is in the picture, and none once it's out" {
  set_time_limit(3m)
  tab = open_page(phone_on_its_side)
  wait(1800ms)
  tab.finger_down(css("canvas"), 250.0, 90.0)
  wait(2s)
  tab.finger_up()

  // The silt's shadow is near column 23, and the bright patch is from about 48 to 65.
  tab.resize(390, 844)
  expect readable_labels(tab) == ["bright patch", "dark patch"]

  tab.resize(220, 844)
  expect readable_labels(tab) == ["dark patch"]

  // Both are in this picture, but there's only room for the wider one's label.
  tab.resize(200, 390)
  expect readable_labels(tab) == ["dark patch"]
}
