import test_tabs { BrowserTab, TestColor, css, wait }
import ./page_helpers {
  Device, click_lamps, comes_to, draw_after, lamp_count, lit, narrow_window, open_page, phone,
  phone_on_its_side, point_to, pours_silt, press_keys, seen_at, small_window, start, stroke_belly,
  texts_of,
}

with test_tabs

// ## A mouse or a finger

test "a stroke along the belly places lamps, which fill in the shadow" {
  set_time_limit(3m)
  tab = open_page(small_window, is_drawn: true)
  before = seen_at(tab, 80.0, 38.0)
  stroke_belly(tab)
  draw_after(tab, 1500ms)
  expect seen_at(tab, 80.0, 38.0).b > before.b + 25 and seen_at(tab, 82.0, 67.0).b > 130
}

test "a press in the water pours silt, which is sandy and shades the strip" {
  set_time_limit(3m)
  tab = open_page(small_window, is_drawn: true)
  (water, strip) = (seen_at(tab, 140.0, 11.0), seen_at(tab, 140.0, 67.0))
  point_to(tab, 140.0, 10.0)
  tab.pointer_down()
  draw_after(tab, 2500ms)
  expect seen_at(tab, 140.0, 11.0).r > water.r + 50 and seen_at(tab, 140.0, 67.0).b < strip.b - 30
}

test "a tap that's over between two frames still pours silt" {
  set_time_limit(3m)
  tab = open_page(small_window, is_drawn: true)
  water = seen_at(tab, 140.0, 11.0)
  point_to(tab, 140.0, 10.0)
  tab.pointer_down()
  tab.pointer_up()
  draw_after(tab, 330ms)
  expect seen_at(tab, 140.0, 11.0).r > water.r + 30
}

test "a cloud that's dragged over the sun hides it, and darkens the sea" {
  set_time_limit(3m)
  tab = open_page(small_window, is_drawn: true)
  before = seen_at(tab, 160.0, 12.0)
  point_to(tab, 112.0, -6.5)
  tab.pointer_down()
  point_to(tab, 70.0, -8.0)
  draw_after(tab, 1500ms)
  expect seen_at(tab, 112.0, -7.0).r < 170 and seen_at(tab, 77.0, -7.0).r > 190
  expect seen_at(tab, 160.0, 12.0).g < before.g - 25
}

test "on a phone, the panels lie below the sea, and a second finger doesn't spoil a stroke" {
  set_time_limit(3m)
  tab = open_page(Device { ..narrow_window, has_touch_screen: true }, is_drawn: true)
  expect not tab.overflows_horizontally(css("html"))
  expect tab.bounding_box(css(".lamps")).y >= tab.bounding_box(css("canvas")).height

  // The fish is in the middle, and this strokes the four sockets that are nearest to its tail.
  tab.finger_down(css("canvas"), 124.0, 154.0)
  tab.finger_down(css("canvas"), 300.0, 100.0, finger: 2)
  tab.finger_move(css("canvas"), 310.0, 100.0, finger: 2)
  tab.finger_move(css("canvas"), 154.0, 164.0)
  tab.finger_up()
  draw_after(tab, 0s)
  expect lamp_count(tab) == 3 + 4
}

test "a pointer that rests in the water ahead of the fish doesn't stop it" {
  set_time_limit(3m)
  tab = open_page(narrow_window)
  tab.point_at(css("canvas"), 258.0, 152.0)
  wait(5s)
  expect tab.count(css("canvas.over-movable")) == 0
}

test "however the picture slides, a pointer at rest is over what it would be if it had just come" {
  set_time_limit(3m)
  tab = open_page(narrow_window)
  var cursors = Set<Text?>()
  for (x, y) in [(242.0, 184.0), (250.0, 152.0), (104.0, 152.0), (190.0, 150.0), (190.0, 188.0)] {
    tab.point_at(css("canvas"), x, y)
    wait(2s)
    at_rest = tab.attribute(css("canvas"), "class")
    tab.point_at(css("canvas"), x, y + 1.0)
    tab.point_at(css("canvas"), x, y)
    wait(70ms)
    expect tab.attribute(css("canvas"), "class") == at_rest
    _ = cursors.add(at_rest)
  }

  // Those places were over the water, the fish and a socket.
  expect cursors.size == 3
}

test "a press on the dark beside the sea takes hold of nothing, and one just inside it does" {
  set_time_limit(5m)
  tab = open_page(small_window, is_drawn: true)
  tab.resize(844, 390)
  draw_after(tab, 0s)

  // There's a cloud here, which would be called out of sight.
  cloud = tab.color_at(css("canvas"), 228.0, 18.0)
  tab.point_at(css("canvas"), 100.0, 18.0)
  tab.pointer_down()
  draw_after(tab, 700ms)
  expect cloud.r > 190 and tab.color_at(css("canvas"), 228.0, 18.0).r > 190
  expect tab.count(css("canvas.over-movable")) == 0

  tab.pointer_up()
  expect pours_silt(tab, 198.0, 90.0) and pours_silt(tab, 646.0, 90.0)
}

// Whether it's within three columns, on a phone that's on its side. At its opening depth, its dark
// pupil is at row 22.2, and 9.3 columns ahead of its middle.
fn is_fish_near(tab: BrowserTab, column: F64, facing: F64) -> Bool {
  cell = 234.0 / 89.0
  for tenths in -30..=30 by 5 {
    pupil = column + 9.3 * facing + F64(tenths) / 10.0
    if tab.color_at(css("canvas"), 422.0 + (pupil - 88.0) * cell, (22.2 + 14.0) * cell).g < 40 {
      return true
    }
  }

  false
}

test "a drag goes on across the dark, and takes the fish as far to each side as it will go" {
  set_time_limit(5m)
  tab = open_page(phone_on_its_side, is_drawn: true)
  expect not is_fish_near(tab, 44.0, -1.0) and not is_fish_near(tab, 132.0, 1.0)

  tab.point_at(css("canvas"), 432.0, 98.0)
  tab.pointer_down()
  tab.point_at(css("canvas"), 100.0, 98.0)
  draw_after(tab, 2930ms)
  expect is_fish_near(tab, 44.0, -1.0)

  tab.point_at(css("canvas"), 750.0, 98.0)
  draw_after(tab, 3930ms)
  expect is_fish_near(tab, 132.0, 1.0)
}

test "a press that begins on the dark pours no silt, even once it's dragged into the water" {
  set_time_limit(5m)
  tab = open_page(phone_on_its_side, is_drawn: true)
  water = tab.color_at(css("canvas"), 250.0, 90.0)
  tab.point_at(css("canvas"), 100.0, 90.0)
  tab.pointer_down()
  tab.point_at(css("canvas"), 250.0, 90.0)
  draw_after(tab, 1930ms)
  expect tab.color_at(css("canvas"), 250.0, 90.0).r <= water.r + 10
  expect texts_of(tab, ".telltale") == ["dark patch"]
}

test "a touch that's canceled ends its stroke, and leaves the mouse free to press" {
  set_time_limit(3m)
  tab = open_page(small_window)
  tab.finger_down(css("canvas"), 298.0, 154.0)
  tab.cancel_touch()
  tab.point_at(css("canvas"), 408.0, 172.0)
  wait(300ms)
  expect lit(tab) == [1, 7, 8, 10]

  tab.pointer_down()
  tab.pointer_up()
  wait(300ms)
  expect lit(tab) == [1, 7, 8, 10, 12]
}

test "a click of the right button on the belly changes no lamp" {
  set_time_limit(3m)
  tab = open_page(small_window)
  tab.right_click(css("canvas"))
  wait(300ms)
  expect tab.count(css("canvas.over-socket")) == 1 and lit(tab) == [7, 8, 10]
}

// ## The keys

// The keys start from (88, 8.25), and each arrow goes two cells.
test "the keyboard can pour silt" {
  set_time_limit(3m)
  tab = open_page(small_window, is_drawn: true)
  water = seen_at(tab, 140.0, 9.0)
  tab.set_gpu_drawing(false)
  tab.press("tab")
  press_keys(tab, "right", 26)
  tab.key_down("space")
  draw_after(tab, 1s)
  expect seen_at(tab, 140.0, 9.0).r > water.r + 50
}

// Presses at a place that's so many arrows from (88, 8.25), and drags on by so many more.
fn drag_by_keys(tab: BrowserTab, from: (Int, Int), along: (Int, Int)) {
  tab.press("tab")
  for k, (across, down) in [from, along] {
    press_keys(tab, if across < 0 { "left" } else { "right" }, across.abs())
    press_keys(tab, if down < 0 { "up" } else { "down" }, down.abs())
    if k == 0 { tab.key_down("space") }
  }
}

fn drag_by_pointer(tab: BrowserTab, from: (Int, Int), along: (Int, Int)) {
  point_to(tab, 88.0 + F64(from.0 * 2), 8.25 + F64(from.1 * 2))
  tab.pointer_down()
  point_to(tab, 88.0 + F64((from.0 + along.0) * 2), 8.25 + F64((from.1 + along.1) * 2))
}

fn difference(a: TestColor, b: TestColor) -> Int {
  max((a.r - b.r).abs(), max((a.g - b.g).abs(), (a.b - b.b).abs()))
}

// Each drag changes the color at its place: those of a cloud, the fish, some lamps and the water.
test "the keys can do whatever a pointer can do in the picture" {
  set_time_limit(10m)
  (from, along, (x, y)) = each(
    ((12, -7), (-21, -1), (112.0, -7.0)),
    ((2, 8), (0, 5), (97.3, 19.8)),
    ((-7, 8), (14, 0), (94.4, 32.6)),
    ((20, 1), (6, 0), (140.0, 11.0)),
  )

  var colors = List<TestColor>()
  for is_by_keys in [true, false] {
    tab = open_page(small_window, is_drawn: true)
    before = seen_at(tab, x, y)
    tab.set_gpu_drawing(false)
    if is_by_keys { drag_by_keys(tab, from, along) } else { drag_by_pointer(tab, from, along) }
    draw_after(tab, 700ms)
    expect difference(seen_at(tab, x, y), before) > 30
    colors.push(seen_at(tab, x, y))
    tab.close()
  }

  expect difference(colors[0], colors[1]) < 8
}

test "a ring shows where the keys will press, and Space lets go when it's released or left" {
  set_time_limit(3m)
  tab = open_page(narrow_window)
  expect not tab.is_visible(css(".ring"))

  // This is the socket at the tail, and the next is one arrow to its right.
  drag_by_keys(tab, (-7, 8), (0, 0))
  ring = tab.bounding_box(css(".ring"))
  expect (ring.x + ring.width / 2.0 - 122.0).abs() < 1.0
  expect (ring.y + ring.height / 2.0 - 153.0).abs() < 1.0

  tab.key_repeat("space")
  tab.key_up("space")
  press_keys(tab, "right", 1)
  wait(200ms)
  expect lamp_count(tab) == 4

  tab.key_down("space")
  tab.press("tab")
  wait(200ms)
  tab.point_at(css("canvas"), 300.0, 153.0)
  wait(200ms)
  expect lamp_count(tab) == 5 and not tab.is_visible(css(".ring"))
  expect tab.attribute(css("canvas"), "class") == ""
}

fn is_ring_at(tab: BrowserTab, left: F64) -> Bool {
  ring = tab.bounding_box(css(".ring"))
  (ring.x + ring.width / 2.0 - left).abs() < 0.1
}

test "the ring stops at the picture's side, and an arrow with Ctrl, Alt or Meta doesn't move it" {
  set_time_limit(3m)
  tab = open_page(small_window)
  tab.press("tab")
  expect is_ring_at(tab, 352.0)
  for key in ["ctrl+right", "alt+right", "meta+right"] {
    tab.press(key)
    expect is_ring_at(tab, 352.0)
  }

  press_keys(tab, "left", 50)
  expect is_ring_at(tab, 0.0)

  tab.press("right")
  expect is_ring_at(tab, 8.0)
}

// ## A window that changes size

test "turning the phone under a still finger removes only its lamp, and a new stroke then works" {
  set_time_limit(3m)
  tab = open_page(phone)
  click_lamps(tab, [1, 2, 3, 4, 5, 6, 9, 11, 12])
  tab.finger_down(css("canvas"), 222.0, 264.0)
  wait(200ms)
  tab.resize(844, 390)
  wait(1s)
  tab.finger_up()
  expect comes_to(tab, [1, 2, 3, 4, 5, 6, 7, 9, 10, 11, 12], "58 72 22")

  tab.finger_down(css("canvas"), 390.0, 101.0)
  tab.finger_move(css("canvas"), 480.0, 115.0)
  tab.finger_up()
  expect comes_to(tab, [], "58 72 22")
}

test "turning the phone under a still finger leaves the fish within five columns" {
  set_time_limit(3m)
  tab = open_page(phone)
  start(tab, "Deep blue")
  tab.finger_down(css("canvas"), 240.0, 185.0)
  wait(200ms)
  tab.resize(844, 390)
  wait(2s)
  tab.finger_up()

  // It was at column 88, which is the window's middle, and reaches 15 columns to each side.
  cell = 195.0 / 89.0
  for columns in [-10.0, 10.0] {
    tab.point_at(css("canvas"), 422.0 + columns * cell, 38.3 * cell)
    wait(100ms)
    expect tab.count(css("canvas.over-movable")) == 1
  }
}

// The packets tell any two seas apart, since a cloud, the fish, a lamp and silt all change them.
// The phone is turned and turned back, and the browser may say again where the finger is.
fn sea_after_turning(x: F64, y: F64, is_lifted_first: Bool) -> List<Text> {
  tab = open_page(phone)
  tab.press_in("Count the packets", "enter")
  tab.finger_down(css("canvas"), x, y)
  wait(200ms)
  if is_lifted_first { tab.finger_up() }
  for (width, height) in [(844, 390), (390, 760)] {
    tab.resize(width, height)
    if not is_lifted_first { tab.finger_move(css("canvas"), x, y + 0.5) }
    wait(500ms)
  }

  sea = texts_of(tab, ".ledger td") + lit(tab).map(lamp => "{lamp}")
  expect sea.size > 16
  tab.close()
  sea
}

test "whatever a still finger holds in the picture, a new size does no more than lifting it would" {
  set_time_limit(10m)

  // These are a cloud, the fish, a lamp, an empty socket and the water.
  (x, y) = each((330.0, 42.0), (220.0, 215.0), (222.0, 264.0), (159.0, 230.0), (320.0, 130.0))
  expect sea_after_turning(x, y, false) == sea_after_turning(x, y, true)
}
