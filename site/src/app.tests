import test_tabs { BrowserTab, TestColor, becomes_true, css, wait }
import ./camera
import ./world { World }
import ./page_helpers {
  Device, draw_after, figure, lamp_count, lit, narrow_window, open_page, phone, point_to,
  pours_silt, press_keys, score_of, seen_at, small_window, stroke_belly, texts_of, visit_again,
}

with test_tabs

test "the sky has a sun and clouds in it" {
  set_time_limit(3m)
  tab = open_page(small_window, is_drawn: true)
  (air, sun, cloud) =
    (seen_at(tab, 45.0, -11.0), seen_at(tab, 69.0, -8.0), seen_at(tab, 112.0, -7.0))
  expect air.b > air.r + 60
  expect sun.r > 250 and sun.b > 250
  expect cloud.r > 190 and cloud.b < cloud.r + 25
}

test "the water gets darker and bluer with depth" {
  set_time_limit(3m)
  tab = open_page(small_window, is_drawn: true)
  (shallow, deep) = (seen_at(tab, 150.0, 5.0), seen_at(tab, 150.0, 45.0))
  expect shallow.g > 130 and shallow.r > 50
  expect deep.r < 15 and deep.g < 60 and deep.g < deep.b < shallow.b
}

test "the fish is silver with a dark pupil, and casts a shadow" {
  set_time_limit(3m)
  tab = open_page(small_window, is_drawn: true)
  (flank, pupil) = (seen_at(tab, 90.0, 25.5), seen_at(tab, 97.3, 22.2))
  expect flank.g > seen_at(tab, 60.0, 25.5).g + 40 and flank.r > 50
  expect pupil.g < 40
  expect seen_at(tab, 80.0, 38.0).b < seen_at(tab, 50.0, 38.0).b - 25
}

test "a socket glows if it has a lamp in it" {
  set_time_limit(3m)
  tab = open_page(small_window, is_drawn: true)
  (lit, empty) = (seen_at(tab, 91.9, 32.6), seen_at(tab, 94.4, 32.6))
  expect lit.b > 230 and empty.b < lit.b - 60
}

test "the strip shows the shadow as a dark patch, and marks it" {
  set_time_limit(3m)
  tab = open_page(small_window, is_drawn: true)
  (open, shadow) = (seen_at(tab, 130.0, 67.0), seen_at(tab, 82.0, 67.0))
  expect open.b > 150 and shadow.b < 90
  expect seen_at(tab, 82.0, 64.1).r > 200 and seen_at(tab, 130.0, 64.1).r < 90

  // The graph has blue on top and red at the bottom, and they all dip in the shadow.
  (blue, green, red) =
    (seen_at(tab, 130.0, 71.65), seen_at(tab, 130.0, 72.9), seen_at(tab, 130.0, 74.4))
  expect blue.b > 170 and green.g > 140 and red.r > 160
  expect seen_at(tab, 82.0, 71.65).b < 50 and seen_at(tab, 82.0, 74.4).b > 170
}

test "each hunter has a green eye, on a gray body" {
  set_time_limit(3m)
  tab = open_page(small_window, is_drawn: true)
  for (eye_x, back_x) in [(30.6, 17.0), (140.5, 127.0)] {
    eye = seen_at(tab, eye_x, 55.2)
    expect eye.g > 200 and eye.g > eye.r + 30
    expect seen_at(tab, back_x, 58.3).r > seen_at(tab, back_x, 50.0).r + 15
  }

  // Green arcs show where it's looking.
  expect seen_at(tab, 30.5, 51.5).g > seen_at(tab, 30.5, 50.5).g + 40
}

test "a stroke along the belly places lamps, which fill in the shadow" {
  set_time_limit(3m)
  tab = open_page(small_window, is_drawn: true)
  before = seen_at(tab, 80.0, 38.0)
  stroke_belly(tab)
  draw_after(tab, 1500ms)
  expect seen_at(tab, 80.0, 38.0).b > before.b + 25 and seen_at(tab, 82.0, 67.0).b > 130
}

test "a press in the water pours silt, which is sandy and shades the strip" {
  set_time_limit(3m)
  tab = open_page(small_window, is_drawn: true)
  (water, strip) = (seen_at(tab, 140.0, 11.0), seen_at(tab, 140.0, 67.0))
  point_to(tab, 140.0, 10.0)
  tab.pointer_down()
  draw_after(tab, 2500ms)
  expect seen_at(tab, 140.0, 11.0).r > water.r + 50 and seen_at(tab, 140.0, 67.0).b < strip.b - 30
}

test "a tap that's over between two frames still pours silt" {
  set_time_limit(3m)
  tab = open_page(small_window, is_drawn: true)
  water = seen_at(tab, 140.0, 11.0)
  point_to(tab, 140.0, 10.0)
  tab.pointer_down()
  tab.pointer_up()
  draw_after(tab, 330ms)
  expect seen_at(tab, 140.0, 11.0).r > water.r + 30
}

test "a cloud that's dragged over the sun hides it, and darkens the sea" {
  set_time_limit(3m)
  tab = open_page(small_window, is_drawn: true)
  before = seen_at(tab, 160.0, 12.0)
  point_to(tab, 112.0, -6.5)
  tab.pointer_down()
  point_to(tab, 70.0, -8.0)
  draw_after(tab, 1500ms)
  expect seen_at(tab, 112.0, -7.0).r < 170 and seen_at(tab, 77.0, -7.0).r > 190
  expect seen_at(tab, 160.0, 12.0).g < before.g - 25
}

// The keys start from (88, 8.25), and each arrow goes two cells.
test "the keyboard can pour silt" {
  set_time_limit(3m)
  tab = open_page(small_window, is_drawn: true)
  water = seen_at(tab, 140.0, 9.0)
  tab.set_gpu_drawing(false)
  tab.press("tab")
  press_keys(tab, "right", 26)
  tab.key_down("space")
  draw_after(tab, 1s)
  expect seen_at(tab, 140.0, 9.0).r > water.r + 50
}

// Presses at a place that's so many arrows from (88, 8.25), and drags on by so many more.
fn drag_by_keys(tab: BrowserTab, from: (Int, Int), along: (Int, Int)) {
  tab.press("tab")
  for k, (across, down) in [from, along] {
    press_keys(tab, if across < 0 { "left" } else { "right" }, across.abs())
    press_keys(tab, if down < 0 { "up" } else { "down" }, down.abs())
    if k == 0 { tab.key_down("space") }
  }
}

fn drag_by_pointer(tab: BrowserTab, from: (Int, Int), along: (Int, Int)) {
  point_to(tab, 88.0 + F64(from.0 * 2), 8.25 + F64(from.1 * 2))
  tab.pointer_down()
  point_to(tab, 88.0 + F64((from.0 + along.0) * 2), 8.25 + F64((from.1 + along.1) * 2))
}

fn difference(a: TestColor, b: TestColor) -> Int {
  max((a.r - b.r).abs(), max((a.g - b.g).abs(), (a.b - b.b).abs()))
}

// Each drag changes the color at its place: those of a cloud, the fish, some lamps and the water.
test "the keys can do whatever a pointer can do in the picture" {
  set_time_limit(10m)
  (from, along, (x, y)) = each(
    ((12, -7), (-21, -1), (112.0, -7.0)),
    ((2, 8), (0, 5), (97.3, 19.8)),
    ((-7, 8), (14, 0), (94.4, 32.6)),
    ((20, 1), (6, 0), (140.0, 11.0)),
  )

  var colors = List<TestColor>()
  for is_by_keys in [true, false] {
    tab = open_page(small_window, is_drawn: true)
    before = seen_at(tab, x, y)
    tab.set_gpu_drawing(false)
    if is_by_keys { drag_by_keys(tab, from, along) } else { drag_by_pointer(tab, from, along) }
    draw_after(tab, 700ms)
    expect difference(seen_at(tab, x, y), before) > 30
    colors.push(seen_at(tab, x, y))
    tab.close()
  }

  expect difference(colors[0], colors[1]) < 8
}

test "the panel leads a newcomer from a dark patch to a hidden fish" {
  set_time_limit(12m)
  tab = open_page(small_window, is_drawn: true)
  expect texts_of(tab, ".verdict") == ["Showing"] and texts_of(tab, ".telltale") == ["dark patch"]
  expect tab.is_visible("Stroke along the belly to put lamps in the empty sockets.")
  expect lamp_count(tab) == 3

  stroke_belly(tab)
  tab.type("Brightness", "100")
  draw_after(tab, 1500ms)
  expect lamp_count(tab) == 12
  expect tab.is_visible("The lamps are brighter than the water above.")
  expect texts_of(tab, ".telltale") == ["bright patch"]
  expect seen_at(tab, 88.0, 67.0).b > seen_at(tab, 140.0, 67.0).b + 30

  tab.type("Brightness", "72")
  draw_after(tab, 1500ms)
  expect texts_of(tab, ".verdict") == ["Showing"] and texts_of(tab, ".telltale") == []
  expect score_of(tab) == ["0:03", "0:03", "0"]

  // The strip clears at once, but the verdict waits for the tally to run down.
  draw_after(tab, 1s)
  expect texts_of(tab, ".verdict") == ["Hidden"] and texts_of(tab, ".telltale") == []
  expect tab.is_visible("No patch gives it away. Try a cloud over the sun, or some silt.")

  tab.type("Red", "100")
  draw_after(tab, 1500ms)
  expect tab.is_visible("The lamps aren’t the color of the water at this depth.")
  expect seen_at(tab, 88.0, 67.0).r > seen_at(tab, 140.0, 67.0).r + 30
}

test "instinct moves the sliders, until the player takes a lamp back" {
  set_time_limit(3m)
  tab = open_page(small_window, is_drawn: true)
  tab.click("Leave it to instinct")
  draw_after(tab, 1500ms)
  expect tab.is_checked("Leave it to instinct")
  expect tab.attribute("Brightness", "aria-valuetext") == "73, and the water is 73"
  expect tab.value("Brightness") == "73" and tab.attribute("Lamp 1", "aria-pressed") == "true"

  tab.click("Lamp 1")
  draw_after(tab, 500ms)
  expect not tab.is_checked("Leave it to instinct")
  expect tab.attribute("Lamp 1", "aria-pressed") == "false"
}

test "the figures in the ledger add up, and more red than blue has been absorbed" {
  set_time_limit(3m)
  tab = open_page(small_window, is_drawn: true)
  tab.click("Count the packets")
  expect texts_of(tab, ".ledger th") == ["Packets", "Red", "Green", "Blue"]

  cells = texts_of(tab, ".ledger td")
  expect [cells[0], cells[4], cells[8], cells[12]] == ["Traveling", "Absorbed", "Gone", "Emitted"]

  counts = cells.filter_map(cell => cell.replace(",", "").to_int())
  expect counts.size == 12 and counts.all(count => count > 1_000_000)
  for color in 0..3 {
    expect counts[color] + counts[3 + color] + counts[6 + color] == counts[9 + color]
  }

  expect counts[3] > counts[4] > counts[5]
}

// How many of 50 places along a row of the sea show a streak of the color that `is_it` accepts.
fn streaks_along(tab: BrowserTab, y: F64, is_it: fn(TestColor) -> Bool) -> Int {
  var found = 0
  for k in 0..50 {
    if is_it(seen_at(tab, 108.0 + F64(k), y)) { found += 1 }
  }

  found
}

fn is_red(color: TestColor) -> Bool { color.r > 100 and color.r > color.b + 20 }

test "the packets on show are red near the surface, and blue in the deep" {
  set_time_limit(3m)
  tab = open_page(small_window, is_drawn: true)
  expect streaks_along(tab, 6.0, is_red) == 0

  tab.click("Show the packets")
  draw_after(tab, 0s)
  expect streaks_along(tab, 6.0, is_red) >= 3 and streaks_along(tab, 48.0, is_red) <= 1
  expect streaks_along(tab, 48.0, color => color.b > 110) >= 3
}

test "a jelly glows in its own color, and a far-off fish is a dark shape" {
  set_time_limit(3m)
  tab = open_page(small_window, is_drawn: true)
  (green, violet) = (seen_at(tab, 43.1, 35.5), seen_at(tab, 118.8, 24.4))
  expect green.g > seen_at(tab, 50.0, 35.5).g + 60 and green.g > green.r + 60
  expect violet.r > seen_at(tab, 130.0, 24.4).r + 80
  expect seen_at(tab, 39.0, 30.0).b < seen_at(tab, 36.0, 30.0).b - 8
}

test "the picture has sunbeams, ripples, marine snow and halos" {
  set_time_limit(3m)
  tab = open_page(small_window, is_drawn: true)
  (beam, ripple, flake) =
    (seen_at(tab, 50.75, 7.25), seen_at(tab, 155.5, 1.5), seen_at(tab, 28.25, 23.75))
  expect beam.g > seen_at(tab, 56.75, 7.25).g + 25
  expect ripple.r > seen_at(tab, 165.5, 1.5).r + 35
  expect flake.r > seen_at(tab, 29.25, 23.75).r + 35

  (by_sun, by_lamp, by_jelly) =
    (seen_at(tab, 72.0, -8.5), seen_at(tab, 91.25, 34.5), seen_at(tab, 118.75, 21.25))
  expect by_sun.r > seen_at(tab, 78.0, -8.5).r + 35
  expect by_lamp.b > 95
  expect by_jelly.r > seen_at(tab, 124.75, 21.25).r + 12
}

test "left alone, the fish is spotted, learns to hide, and glows under the moon" {
  set_time_limit(60m)
  tab = open_page(small_window, is_drawn: true)
  tab.set_gpu_drawing(false)
  expect becomes_true(25s, () => tab.is_visible("Spotted!"))
  draw_after(tab, 0s)
  expect score_of(tab) == ["0:00", "0:17", "1"]

  // The hunter that's lunging has a red eye.
  expect seen_at(tab, 120.5, 52.8).r > 200

  draw_after(tab, 110s)
  expect tab.is_checked("Leave it to instinct")
  (air, moon) = (seen_at(tab, 30.0, -3.0), seen_at(tab, 55.7, -7.0))
  expect air.b < 90 and moon.g > 170
  expect seen_at(tab, 20.0, 5.0).g < 130
}

test "on a phone, the panels lie below the sea, and a second finger doesn't spoil a stroke" {
  set_time_limit(3m)
  tab = open_page(Device { ..narrow_window, has_touch_screen: true }, is_drawn: true)
  expect not tab.overflows_horizontally(css("html"))
  expect tab.bounding_box(css(".lamps")).y >= tab.bounding_box(css("canvas")).height

  // The fish is in the middle, and this strokes the four sockets that are nearest to its tail.
  tab.finger_down(css("canvas"), 124.0, 154.0)
  tab.finger_down(css("canvas"), 300.0, 100.0, finger: 2)
  tab.finger_move(css("canvas"), 310.0, 100.0, finger: 2)
  tab.finger_move(css("canvas"), 154.0, 164.0)
  tab.finger_up()
  draw_after(tab, 0s)
  expect lamp_count(tab) == 3 + 4
}

test "on a phone, one tap or key covers a sun that has left the picture" {
  set_time_limit(45m)
  is_by_keys = each(false, true)
  tab = open_page(Device { ..phone, frame_rate: 15 })
  expect tab.is_visible("Showing") and not tab.is_visible("Cover the sun")

  draw_after(tab, 80s)
  expect tab.is_visible("Cover the sun")
  expect tab.bounding_box("Cover the sun").x > 300.0

  water = tab.color_at(css("canvas"), 360.0, 110.0)

  // This window shows the whole sea, and the sun's disk is brighter than any cloud.
  tab.resize(704, 594)
  draw_after(tab, 70ms)
  expect seen_at(tab, 128.0, -4.8).r > 250

  tab.set_gpu_drawing(false)
  tab.resize(390, 844)
  wait(140ms)
  if is_by_keys {
    press_keys(tab, "tab", 2)
    tab.press("enter")
  } else {
    tab.tap("Cover the sun")
  }

  draw_after(tab, 1930ms)
  expect tab.color_at(css("canvas"), 360.0, 110.0).g < water.g - 20

  // A lamp that the tap had touched would have been taken from instinct.
  expect tab.is_checked("Leave it to instinct")

  tab.resize(704, 594)
  draw_after(tab, 70ms)
  expect seen_at(tab, 128.0, -4.8).r < 240
}

test "a click or Space on the button covers the sun too, with the nearest cloud" {
  set_time_limit(5m)
  is_by_keys = each(false, true)
  tab = open_page(narrow_window)

  // This window is so narrow that the sun opens beyond its left side.
  tab.resize(130, 594)
  wait(140ms)
  if is_by_keys { tab.press_in("Cover the sun", "space") } else { tab.click("Cover the sun") }
  tab.resize(704, 594)
  draw_after(tab, 1930ms)
  expect seen_at(tab, 71.0, -8.0).r < 240 and seen_at(tab, 114.0, -7.0).r < 170
  expect lamp_count(tab) == 3
}

// Checks the button against a world that has run for as long as the page's, and says what it found.
fn check_way_to_sun(tab: BrowserTab, twin: World) -> Text {
  (sun, sea) = (twin.sky.sun, tab.bounding_box(css("canvas")))
  part = camera.frame(F32(sea.width / sea.height), twin.focus_x)
  from_middle = sun.at.x - (part.top_left.x + part.size.x / 2)
  beyond = from_middle.abs() - part.size.x / 2

  // The page may be a frame or two behind its twin.
  if beyond.abs() < 1 { return "at the edge" }
  expect tab.count(css(".sea button")) == if beyond > 0 { 1 } else { 0 }
  if beyond < 0 { return "in view" }

  (name, side) =
    (if sun.is_moon { "moon" } else { "sun" }, if from_middle < 0 { "left" } else { "right" })
  button = tab.bounding_box("Cover the {name}")
  gap = if side == "left" { button.x } else { sea.width - button.x - button.width }
  expect 0.0 <= gap < 16.0
    and 0.0 <= button.y
    and button.y + button.height < sea.height * 14.0 / 89.0
  expect button.width >= 44.0 and button.height >= 44.0
  expect not tab.bounding_boxes(css(".panel")).any(panel => panel.overlaps(button))
  "{name} to the {side}"
}

test "in any window and at any hour, the sun or moon is in view or has a button at its side" {
  set_time_limit(80m)

  // With fewer than its 20 frames a second, the page's world would fall behind its twin.
  tab = open_page(phone)
  var twin = World.new(), found = Set<Text>()
  for _ in 0..12 { twin.step() }
  for _ in 0..42 {
    for (width, height) in [(390, 844), (240, 1000), (1024, 1300), (1280, 720)] {
      tab.resize(width, height)
      wait(1s)
      for _ in 0..60 { twin.step() }
      way = check_way_to_sun(tab, twin)
      if width == 1280 { expect way == "in view" }
      _ = found.add(way)
    }
  }

  for way in ["sun to the left", "sun to the right", "moon to the left", "moon to the right"] {
    expect found.has(way)
  }
}

test "a pointer that rests in the water ahead of the fish doesn't stop it" {
  set_time_limit(3m)
  tab = open_page(narrow_window)
  tab.point_at(css("canvas"), 258.0, 152.0)
  wait(5s)
  expect tab.count(css("canvas.over-movable")) == 0
}

test "however the picture slides, a pointer at rest is over what it would be if it had just come" {
  set_time_limit(3m)
  tab = open_page(narrow_window)
  var cursors = Set<Text?>()
  for (x, y) in [(242.0, 184.0), (250.0, 152.0), (104.0, 152.0), (190.0, 150.0), (190.0, 188.0)] {
    tab.point_at(css("canvas"), x, y)
    wait(2s)
    at_rest = tab.attribute(css("canvas"), "class")
    tab.point_at(css("canvas"), x, y + 1.0)
    tab.point_at(css("canvas"), x, y)
    wait(70ms)
    expect tab.attribute(css("canvas"), "class") == at_rest
    _ = cursors.add(at_rest)
  }

  // Those places were over the water, the fish and a socket.
  expect cursors.size == 3
}

test "a ring shows where the keys will press, and Space lets go when it's released or left" {
  set_time_limit(3m)
  tab = open_page(narrow_window)
  expect not tab.is_visible(css(".ring"))

  // This is the socket at the tail, and the next is one arrow to its right.
  drag_by_keys(tab, (-7, 8), (0, 0))
  ring = tab.bounding_box(css(".ring"))
  expect (ring.x + ring.width / 2.0 - 122.0).abs() < 1.0
  expect (ring.y + ring.height / 2.0 - 153.0).abs() < 1.0

  tab.key_repeat("space")
  tab.key_up("space")
  press_keys(tab, "right", 1)
  wait(200ms)
  expect lamp_count(tab) == 4

  tab.key_down("space")
  tab.press("tab")
  wait(200ms)
  tab.point_at(css("canvas"), 300.0, 153.0)
  wait(200ms)
  expect lamp_count(tab) == 5 and not tab.is_visible(css(".ring"))
  expect tab.attribute(css("canvas"), "class") == ""
}

test "in a small window, a slider that Shift+Tab goes back to isn't hidden behind the sea" {
  set_time_limit(3m)
  tab = open_page(narrow_window)
  tab.focus("Count the packets")
  press_keys(tab, "shift+tab", 6)
  expect tab.is_focused("Brightness")
  expect not tab.bounding_box("Brightness").overlaps(tab.bounding_box(css("canvas")))
}

test "in any window, each control is in view while it has the focus, going forward or back" {
  set_time_limit(3m)
  tab = open_page(narrow_window)
  tab.press_in("Remember", "enter")  // "Recall" can't take the focus until then.
  for (width, height) in [(356, 594), (740, 360), (1100, 560)] {
    tab.resize(width, height)
    tab.focus("Lamp 1")
    sea = tab.bounding_box(css("canvas"))
    top = if sea.height < F64(height) { sea.height } else { 0.0 }
    for key in ["tab", "shift+tab"] {
      for _ in 0..19 {
        tab.press(key)
        control = tab.bounding_box(css(":focus"))
        expect top <= control.y + control.height / 2.0 <= F64(height)
      }

      expect tab.is_focused(if key == "tab" { "Count the packets" } else { "Lamp 1" })
    }
  }
}

test "in a large window, the panels float clear of the sky, the strip and the fish" {
  set_time_limit(3m)
  tab = open_page(small_window, is_drawn: true)
  tab.set_gpu_drawing(false)
  tab.resize(1246, 623)
  wait(100ms)
  for panel in tab.bounding_boxes(css(".panel")) {
    expect panel.y > 14.0 * 7.0 and panel.y + panel.height < 78.0 * 7.0
    expect panel.x + panel.width < 400.0 or panel.x > 846.0
  }

  label = tab.bounding_box(css(".telltale"))
  expect label.x < 623.0 < label.x + label.width and 78.0 * 7.0 < label.y < 84.0 * 7.0
}

// ## Wide windows

// From the top of the picture to its bottom, this column is the color of the page.
fn is_plain_dark(tab: BrowserTab, x: F64) -> Bool {
  height = tab.bounding_box(css("canvas")).height
  for y in [0.5, 3.0, 5.5, 8.0, 12.0, 16.0, 30.0, 50.0, 70.0, 78.1, 81.0, 85.6, 88.5] {
    color = tab.color_at(css("canvas"), x, y * height / 89.0)
    if color != TestColor { r: 2, g: 8, b: 18, a: 255 } { return false }
  }

  true
}

test "in a wide window, the picture is plain dark beyond the sea, and its water takes silt" {
  set_time_limit(8m)
  tab = open_page(small_window, is_drawn: true)
  tab.resize(844, 390)
  draw_after(tab, 0s)
  expect is_plain_dark(tab, 100.0) and is_plain_dark(tab, 750.0)
  expect pours_silt(tab, 250.0, 90.0) and pours_silt(tab, 600.0, 90.0)

  // A hunter has to swim clear of this place first.
  tab.set_gpu_drawing(false)
  wait(3s)
  tab.resize(1920, 800)
  draw_after(tab, 0s)
  expect is_plain_dark(tab, 100.0) and pours_silt(tab, 300.0, 640.0)
}

// Nothing shows beyond either side, and the sky, the water and the strip reach to near each.
fn expect_to_end_with_sea(tab: BrowserTab) {
  picture = tab.bounding_box(css("canvas"))
  cell = picture.height / 89.0
  margin = (picture.width - 176.0 * cell) / 2.0
  for from_side in [0.0, margin * 0.4, margin * 0.8, margin - 2.0] {
    expect is_plain_dark(tab, from_side) and is_plain_dark(tab, picture.width - 1.0 - from_side)
  }

  for x in [margin + 4.0 * cell, picture.width - margin - 4.0 * cell] {
    for y in [8.0, 20.0, 81.0] { expect tab.color_at(css("canvas"), x, y * cell).b > 60 }
  }

  caption = tab.bounding_box(css(".caption"))
  expect margin < caption.x < margin + 30.0 and caption.y > 77.0 * cell
}

// At 87 seconds, a cloud has just left the sea on one side, and come back on the other.
test "in any wide window, the picture ends where the sea does, whatever drifts past its sides" {
  set_time_limit(40m)
  tab = open_page(small_window, is_drawn: true)
  for time in [0s, 86s] {
    draw_after(tab, time)
    for (width, height) in [(844, 390), (480, 390), (999, 300), (1300, 540)] {
      tab.resize(width, height)
      wait(70ms)
      expect_to_end_with_sea(tab)
    }

    tab.resize(844, 390)
  }
}

test "a press on the dark beside the sea takes hold of nothing, and one just inside it does" {
  set_time_limit(5m)
  tab = open_page(small_window, is_drawn: true)
  tab.resize(844, 390)
  draw_after(tab, 0s)

  // There's a cloud here, which would be called out of sight.
  cloud = tab.color_at(css("canvas"), 228.0, 18.0)
  tab.point_at(css("canvas"), 100.0, 18.0)
  tab.pointer_down()
  draw_after(tab, 700ms)
  expect cloud.r > 190 and tab.color_at(css("canvas"), 228.0, 18.0).r > 190
  expect tab.count(css("canvas.over-movable")) == 0

  tab.pointer_up()
  expect pours_silt(tab, 198.0, 90.0) and pours_silt(tab, 646.0, 90.0)
}

test "the world carries on where it was, after the GPU has been lost" {
  set_time_limit(3m)
  tab = open_page(small_window, is_drawn: true)
  stroke_belly(tab)
  draw_after(tab, 0s)
  tab.lose_gpu(missing_for: 1s)
  draw_after(tab, 5s)
  expect lamp_count(tab) == 12
  expect seen_at(tab, 150.0, 5.0).g > 130
}

test "a lamp that's placed while the GPU is away shows on the panel" {
  set_time_limit(3m)
  tab = open_page(narrow_window)
  tab.lose_gpu(missing_for: 1m)
  wait(200ms)
  tab.click("Lamp 1")
  wait(200ms)
  expect tab.attribute("Lamp 1", "aria-pressed") == "true"
}

// What the controls show, after each of a series of changes.
fn panel_after_each_change(tab: BrowserTab) -> List<Text> {
  var shown = List<Text>()
  for control in ["Lamp 7", "Lamp 7", "Lamp 2", "Green", "Leave it to instinct", "Lamp 12"] {
    if control == "Green" { tab.type(control, "9") } else { tab.click(control) }
    wait(140ms)
    (lit, is_trusted) = (lamp_count(tab), tab.is_checked("Leave it to instinct"))
    shown.push("{lit} {is_trusted} {tab.value("Green")}")
  }

  shown
}

test "while the GPU is away, the world waits, and every control shows what it has been told" {
  set_time_limit(3m)
  tab = open_page(narrow_window)
  tab.lose_gpu(missing_for: 1m)
  wait(2s)
  expect panel_after_each_change(tab)
    == ["2 false 72", "3 false 72", "4 false 72", "4 false 9", "4 true 9", "5 false 9"]
  expect score_of(tab) == ["0:00", "0:00", "0"]
}

test "a reload keeps the best time of a run that's still going, and nothing else" {
  set_time_limit(5m)
  tab = open_page(narrow_window)
  tab.click("Lamp 1")
  tab.type("Green", "70")
  expect becomes_true(12s, () => figure(tab, "Best") == "0:10")

  visit_again(tab)
  expect score_of(tab) == ["0:00", "0:10", "0"]
  expect lamp_count(tab) == 3 and tab.value("Green") == "72"
  expect tab.stored_keys(:local) == ["best-seconds"]

  // A shorter run leaves it alone.
  wait(2s)
  expect score_of(tab) == ["0:02", "0:10", "0"]

  visit_again(tab)
  expect figure(tab, "Best") == "0:10"
}

test "a run that passes the saved time takes its place" {
  set_time_limit(3m)
  tab = open_page(narrow_window)
  tab.store(:local, "best-seconds", "2")
  visit_again(tab)
  expect figure(tab, "Best") == "0:02"

  wait(3300ms)
  visit_again(tab)
  expect score_of(tab) == ["0:00", "0:03", "0"]
}

test "of two tabs, the longer time is kept, though the other runs beside it and is closed last" {
  set_time_limit(6m)
  short = open_page(narrow_window)
  short.hide()
  long = open_page(narrow_window)
  wait(15s)
  short.show()
  expect becomes_true(4s, () => figure(long, "Best") == "0:17")

  long.close()
  expect becomes_true(5s, () => figure(short, "Best") == "0:05")

  short.close()
  expect figure(open_page(narrow_window), "Best") == "0:17"
}

test "with nonsense in place of the saved time, the page starts from 0:00, and saves over it" {
  set_time_limit(3m)
  tab = open_page(narrow_window)
  tab.store(:local, "best-seconds", "\{nonsense")
  visit_again(tab)
  expect score_of(tab) == ["0:00", "0:00", "0"]

  wait(1200ms)
  expect score_of(tab) == ["0:01", "0:01", "0"]
  expect tab.stored(:local, "best-seconds") == "1"
}

test "the largest time that can be read is shown, and the page still plays" {
  set_time_limit(3m)
  tab = open_page(narrow_window)
  tab.store(:local, "best-seconds", "72057594037927936")
  visit_again(tab)
  wait(1200ms)
  expect score_of(tab) == ["0:01", "1200959900632132:16", "0"]
}

test "the page plays on when the browser refuses every save" {
  set_time_limit(3m)
  tab = open_page(narrow_window)
  tab.set_storage_full(true)
  wait(2200ms)
  expect score_of(tab) == ["0:02", "0:02", "0"]
  expect tab.stored_keys(:local) == [] and tab.texts(test_tabs.role(:alert)) == []
}

test "a browser with no GPU is told so" {
  tab = test_tabs.open_tab("/")
  expect tab.is_visible("This page needs WebGPU.")
}
