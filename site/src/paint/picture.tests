import test_tabs { BrowserTab, TestColor, css, wait }
import ../page_helpers { draw_after, open_page, pours_silt, seen_at, small_window }

with test_tabs

// ## What the sea looks like

test "the sky has a sun and clouds in it" {
  set_time_limit(3m)
  tab = open_page(small_window, is_drawn: true)
  (air, sun, cloud) =
    (seen_at(tab, 45.0, -11.0), seen_at(tab, 69.0, -8.0), seen_at(tab, 112.0, -7.0))
  expect air.b > air.r + 60
  expect sun.r > 250 and sun.b > 250
  expect cloud.r > 190 and cloud.b < cloud.r + 25
}

test "the water gets darker and bluer with depth" {
  set_time_limit(3m)
  tab = open_page(small_window, is_drawn: true)
  (shallow, deep) = (seen_at(tab, 150.0, 5.0), seen_at(tab, 150.0, 45.0))
  expect shallow.g > 130 and shallow.r > 50
  expect deep.r < 15 and deep.g < 60 and deep.g < deep.b < shallow.b
}

test "the fish is silver with a dark pupil, and casts a shadow" {
  set_time_limit(3m)
  tab = open_page(small_window, is_drawn: true)
  (flank, pupil) = (seen_at(tab, 90.0, 25.5), seen_at(tab, 97.3, 22.2))
  expect flank.g > seen_at(tab, 60.0, 25.5).g + 40 and flank.r > 50
  expect pupil.g < 40
  expect seen_at(tab, 80.0, 38.0).b < seen_at(tab, 50.0, 38.0).b - 25
}

test "a socket glows if it has a lamp in it" {
  set_time_limit(3m)
  tab = open_page(small_window, is_drawn: true)
  (lit, empty) = (seen_at(tab, 91.9, 32.6), seen_at(tab, 94.4, 32.6))
  expect lit.b > 230 and empty.b < lit.b - 60
}

test "the strip shows the shadow as a dark patch, and marks it" {
  set_time_limit(3m)
  tab = open_page(small_window, is_drawn: true)
  (open, shadow) = (seen_at(tab, 130.0, 67.0), seen_at(tab, 82.0, 67.0))
  expect open.b > 150 and shadow.b < 90
  expect seen_at(tab, 82.0, 64.1).r > 200 and seen_at(tab, 130.0, 64.1).r < 90

  // The graph has blue on top and red at the bottom, and they all dip in the shadow.
  (blue, green, red) =
    (seen_at(tab, 130.0, 71.65), seen_at(tab, 130.0, 72.9), seen_at(tab, 130.0, 74.4))
  expect blue.b > 170 and green.g > 140 and red.r > 160
  expect seen_at(tab, 82.0, 71.65).b < 50 and seen_at(tab, 82.0, 74.4).b > 170
}

test "each hunter has a green eye, on a gray body" {
  set_time_limit(3m)
  tab = open_page(small_window, is_drawn: true)
  for (eye_x, back_x) in [(30.6, 17.0), (140.5, 127.0)] {
    eye = seen_at(tab, eye_x, 55.2)
    expect eye.g > 200 and eye.g > eye.r + 30
    expect seen_at(tab, back_x, 58.3).r > seen_at(tab, back_x, 50.0).r + 15
  }

  // Green arcs show where it's looking.
  expect seen_at(tab, 30.5, 51.5).g > seen_at(tab, 30.5, 50.5).g + 40
}

test "a jelly glows in its own color, and a far-off fish is a dark shape" {
  set_time_limit(3m)
  tab = open_page(small_window, is_drawn: true)
  (green, violet) = (seen_at(tab, 43.1, 35.5), seen_at(tab, 118.8, 24.4))
  expect green.g > seen_at(tab, 50.0, 35.5).g + 60 and green.g > green.r + 60
  expect violet.r > seen_at(tab, 130.0, 24.4).r + 80
  expect seen_at(tab, 39.0, 30.0).b < seen_at(tab, 36.0, 30.0).b - 8
}

test "the picture has sunbeams, ripples, marine snow and halos" {
  set_time_limit(3m)
  tab = open_page(small_window, is_drawn: true)
  (beam, ripple, flake) =
    (seen_at(tab, 50.75, 7.25), seen_at(tab, 155.5, 1.5), seen_at(tab, 28.25, 23.75))
  expect beam.g > seen_at(tab, 56.75, 7.25).g + 25
  expect ripple.r > seen_at(tab, 165.5, 1.5).r + 35
  expect flake.r > seen_at(tab, 29.25, 23.75).r + 35

  (by_sun, by_lamp, by_jelly) =
    (seen_at(tab, 72.0, -8.5), seen_at(tab, 91.25, 34.5), seen_at(tab, 118.75, 21.25))
  expect by_sun.r > seen_at(tab, 78.0, -8.5).r + 35
  expect by_lamp.b > 95
  expect by_jelly.r > seen_at(tab, 124.75, 21.25).r + 12
}

// ## Wide windows

// From the top of the picture to its bottom, this column is the color of the page.
fn is_plain_dark(tab: BrowserTab, x: F64) -> Bool {
  height = tab.bounding_box(css("canvas")).height
  for y in [0.5, 3.0, 5.5, 8.0, 12.0, 16.0, 30.0, 50.0, 70.0, 78.1, 81.0, 85.6, 88.5] {
    color = tab.color_at(css("canvas"), x, y * height / 89.0)
    if color != TestColor { r: 2, g: 8, b: 18, a: 255 } { return false }
  }

  true
}

test "in a wide window, the picture is plain dark beyond the sea, and its water takes silt" {
  set_time_limit(8m)
  tab = open_page(small_window, is_drawn: true)
  tab.resize(844, 390)
  draw_after(tab, 0s)
  expect is_plain_dark(tab, 100.0) and is_plain_dark(tab, 750.0)
  expect pours_silt(tab, 250.0, 90.0) and pours_silt(tab, 600.0, 90.0)

  // A hunter has to swim clear of this place first.
  tab.set_gpu_drawing(false)
  wait(3s)
  tab.resize(1920, 800)
  draw_after(tab, 0s)
  expect is_plain_dark(tab, 100.0) and pours_silt(tab, 300.0, 640.0)
}

// Nothing shows beyond either side, and the sky, the water and the strip reach to near each.
fn expect_to_end_with_sea(tab: BrowserTab) {
  picture = tab.bounding_box(css("canvas"))
  cell = picture.height / 89.0
  margin = (picture.width - 176.0 * cell) / 2.0
  for from_side in [0.0, margin * 0.4, margin * 0.8, margin - 2.0] {
    expect is_plain_dark(tab, from_side) and is_plain_dark(tab, picture.width - 1.0 - from_side)
  }

  for x in [margin + 4.0 * cell, picture.width - margin - 4.0 * cell] {
    for y in [8.0, 20.0, 81.0] { expect tab.color_at(css("canvas"), x, y * cell).b > 60 }
  }

  caption = tab.bounding_box(css(".caption"))
  expect margin < caption.x < margin + 30.0 and caption.y > 77.0 * cell
}

// At 87 seconds, a cloud has just left the sea on one side, and come back on the other.
test "in any wide window, the picture ends where the sea does, whatever drifts past its sides" {
  set_time_limit(40m)
  tab = open_page(small_window, is_drawn: true)
  for time in [0s, 86s] {
    draw_after(tab, time)
    for (width, height) in [(844, 390), (480, 390), (999, 300), (1300, 540)] {
      tab.resize(width, height)
      wait(70ms)
      expect_to_end_with_sea(tab)
    }

    tab.resize(844, 390)
  }
}
