// What the page's tests share. Lamps are numbered from the tail, from 1.
import test_tabs { BrowserTab, TestColor, becomes_true, css, open_blank_tab, wait }
import ./sea_helpers { all_twelve }

// ## Opening the page

pub data Device { width: Int, height: Int, frame_rate: Int, has_touch_screen: Bool }

// The sea just fills the picture in these two, with four and with seven pixels to a cell.
pub const small_window = Device { width: 704, height: 594, frame_rate: 15, has_touch_screen: false }
pub const large_window = Device { width: 1232, height: 623, frame_rate: 20, has_touch_screen: true }

// This picture is 89 cells wide, with four pixels to a cell, and follows the fish.
pub const narrow_window = Device { ..small_window, width: 356 }

pub const phone = Device { width: 390, height: 844, frame_rate: 20, has_touch_screen: true }
pub const phone_on_its_side = Device { ..phone, width: 844, height: 390 }

// The page has been open for 200 ms. The GPU is slow in a test, so it only draws if it's asked to.
pub fn open_page(device: Device, is_drawn: Bool = false) -> BrowserTab {
  tab = open_blank_tab()
  tab.add_gpu()
  if device.has_touch_screen { tab.add_touch_screen() }
  tab.resize(device.width, device.height)
  tab.set_frame_rate(device.frame_rate)
  tab.set_gpu_drawing(false)
  tab.visit("/")
  if is_drawn { draw_after(tab, 130ms) } else { wait(200ms) }
  tab
}

pub fn visit_again(tab: BrowserTab) {
  tab.reload()
  wait(200ms)
}

pub fn start(tab: BrowserTab, title: Str) {
  tab.click("Challenges")
  tab.click(title)
  wait(100ms)
}

// ## The picture

// This waits 70 ms longer than `time`, and only draws in those.
pub fn draw_after(tab: BrowserTab, time: Duration) {
  tab.set_gpu_drawing(false)
  wait(time)
  tab.set_gpu_drawing(true)
  wait(70ms)
}

// Where a place in the world, which is measured in cells, is in a picture that the sea just fills.
fn pixel_at(tab: BrowserTab, x: F64, y: F64) -> (F64, F64) {
  cell = tab.bounding_box(css("canvas")).width / 176.0
  (x * cell, (y + 14.0) * cell)
}

pub fn seen_at(tab: BrowserTab, x: F64, y: F64) -> TestColor {
  (left, top) = pixel_at(tab, x, y)
  tab.color_at(css("canvas"), left, top)
}

pub fn point_to(tab: BrowserTab, x: F64, y: F64) {
  (left, top) = pixel_at(tab, x, y)
  tab.point_at(css("canvas"), left, top)
}

pub fn stroke_belly(tab: BrowserTab) {
  point_to(tab, 74.5, 24.5)
  tab.pointer_down()
  point_to(tab, 102.0, 29.0)
  tab.pointer_up()
}

// This place is in pixels.
pub fn pours_silt(tab: BrowserTab, x: F64, y: F64) -> Bool {
  water = tab.color_at(css("canvas"), x, y)
  tab.point_at(css("canvas"), x, y)
  tab.pointer_down()
  draw_after(tab, 700ms)
  tab.pointer_up()
  tab.color_at(css("canvas"), x, y).r > water.r + 10
}

// ## Using the panels

pub fn press_keys(tab: BrowserTab, key: Str, times: Int) {
  for _ in 0..times { tab.press(key) }
}

pub fn click_lamps(tab: BrowserTab, numbers: [Int]) {
  for lamp in numbers { tab.click("Lamp {lamp}") }
}

pub fn set_sliders(tab: BrowserTab, brightness: Int, green: Int, red: Int) {
  for (name, amount) in [("Brightness", brightness), ("Green", green), ("Red", red)] {
    tab.type(name, "{amount}")
  }
}

// ## Reading the panels

pub fn texts_of(tab: BrowserTab, selector: Str) -> List<Text> { tab.texts(css(selector)) }

// The figure that has this name, such as "Best" or "Lamps left".
pub fn figure(tab: BrowserTab, name: Str) -> Text {
  place = texts_of(tab, ".score dt").find(name) else panic("the panel has no such figure")
  texts_of(tab, ".score dd")[place]
}

pub fn score_of(tab: BrowserTab) -> List<Text> {
  expect texts_of(tab, ".score dt") == ["Unseen for", "Best", "Spotted"]
  texts_of(tab, ".score dd")
}

pub fn lit(tab: BrowserTab) -> List<Int> {
  all_twelve.filter(lamp => tab.attribute("Lamp {lamp}", "aria-pressed") == "true")
}

pub fn lamp_count(tab: BrowserTab) -> Int { tab.count(css(".sockets [aria-pressed=true]")) }

pub fn tuning_of(tab: BrowserTab) -> Text {
  ["Brightness", "Green", "Red"].map(name => tab.value(name)).join(" ")
}

// The panel shows these once the sea has had a frame or two to obey.
pub fn comes_to(tab: BrowserTab, numbers: List<Int>, tuning: Str) -> Bool {
  wait(100ms)
  lit(tab) == numbers and tuning_of(tab) == tuning
}

pub fn wait_for_outcome(tab: BrowserTab) -> List<Text> {
  expect becomes_true(35s, () => tab.is_visible(css(".outcome")))
  texts_of(tab, ".outcome > *")
}

// The sea waits while the list is open, so the ledger has time to catch up.
pub fn open_list_and_count(tab: BrowserTab) -> List<Text> {
  tab.click("Challenges")
  wait(600ms)
  counts = texts_of(tab, ".ledger td")
  expect counts.size == 16
  counts
}
