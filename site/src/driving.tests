// Helpers that open the page, work its controls and read its panels. Those that look at the picture
// are in looking.tests.
import json
import test_tabs { BrowserTab, becomes_true, css, open_blank_tab, role }
import ./setup { Setup }
import ./timing

// ## Opening it

// Drawing is slow without a real GPU, so it's only turned on by `looking.develop`.
pub fn open_roaster(has_touch_screen: Bool = false, browser: Str = "tab") -> BrowserTab {
  tab = open_blank_tab(browser: browser)
  tab.add_gpu()
  if has_touch_screen { tab.add_touch_screen() }
  tab.resize(1100, 640)
  tab.visit("/")
  tab.set_gpu_drawing(false)
  tab.set_frame_rate(15)
  tab
}

// A browser that has kept this setup, so that it's the first batch that roasts in it.
pub fn open_with_setup(setup: Setup) -> BrowserTab {
  tab = open_roaster()
  tab.store(:local, "setup", json.encode(setup))
  reload(tab)
  tab
}

// A reload turns drawing back on, so this turns it off again.
pub fn reload(tab: BrowserTab) {
  tab.reload()
  tab.set_gpu_drawing(false)
}

// ## Waiting

pub fn wait_for_clock(tab: BrowserTab, time: Str) {
  expect becomes_true(2m, () => tab.texts(role(:timer)) == [time])
}

pub fn wait_for_score(tab: BrowserTab, within: Duration = 2m) {
  expect becomes_true(within, () => tab.is_visible("New batch"))
}

pub fn drop_and_score(tab: BrowserTab, within: Duration = 2m) {
  tab.click("Drop the batch")
  wait_for_score(tab, within: within)
}

// Drops the batch, and waits for the tour to start the one with this number.
pub fn skip_to_batch(tab: BrowserTab, number: Int) {
  tab.click("Drop the batch")
  expect becomes_true(20s, () => tab.is_visible("Batch {number}"))
}

// ## Working it

pub fn enter(tab: BrowserTab, field: Str, text: Str) {
  tab.type(field, text)
  tab.press("enter")
}

// Gives the page too little air and too much heat, and returns the same setup.
pub fn smother(tab: BrowserTab) -> Setup {
  tab.type("Heat", "350")
  tab.type("Blower", "45")
  tab.click("By hand")
  Setup { ..Setup.of(:fountain), blower: 45, celsius: 350, goal: none }
}

pub fn press_on_entry(tab: BrowserTab, number: Int, button: Str) {
  tab.click(css("[aria-label='Entry for batch {number}'] button", text: button))
}

// The canvas's pixel for a place that's given in the board's cells. This is worked out apart from
// the page's own camera, so that a mistake in that one shows.
pub fn pixel_of(tab: BrowserTab, x: F64, y: F64) -> (F64, F64) {
  canvas = tab.bounding_box(css("canvas"))
  scale = min(canvas.width / 73.0, canvas.height / 82.0)
  (canvas.width / 2.0 + (x - 31.0) * scale, canvas.height / 2.0 + (y - 34.5) * scale)
}

pub fn drag(tab: BrowserTab, path: [(F64, F64)]) {
  for k, (x, y) in path {
    (across, down) = pixel_of(tab, x, y)
    tab.point_at(css("canvas"), across, down)
    if k == 0 { tab.pointer_down() }
  }

  tab.pointer_up()
}

// ## Reading it

pub fn sliders(tab: BrowserTab) -> List<Text> { tab.texts(css("[aria-label=Roaster] output")) }

// The figure that the readout gives under this label.
pub fn figure(tab: BrowserTab, label: Str) -> Text {
  k = tab.texts(css(".figures dt")).find(label) else panic("there's no such figure")
  tab.texts(css(".figures dd"))[k]
}

// All of them, in order, each after its label.
pub fn figures(tab: BrowserTab) -> List<Text> {
  tab.texts(css(".figures dt")).map(label => "{label} {figure(tab, label)}")
}

pub fn kept_setup(tab: BrowserTab) -> Setup {
  json.decode<Setup>(tab.stored(:local, "setup") else "")
}

pub fn listed_points(tab: BrowserTab) -> List<Text> { tab.texts(css(".point")) }

pub const slow_start_points: List<Text> = ["0:00 60% 180 °C", "1:00 58% 180 °C", "1:20 54% 240 °C"]

// ## Reading the chart

pub fn number_in(tab: BrowserTab, selector: Str, attribute: Str) -> F64 {
  tab.attribute(css(selector), attribute)?.to_float() else panic("there's no such number")
}

// How many seconds there are to each unit across, as someone would read it off the axis.
pub fn pace_of_axis(tab: BrowserTab) -> F64 {
  tick = timing.parse(tab.texts(css(".axis text"))[1]) else panic("it's a time")
  F64(tick) / number_in(tab, ".axis line:nth-of-type(2)", "x1")
}

pub fn nearest(number: F64) -> Int { number.round().to_int_clamped() }

// The time and the height of each of a line's corners.
pub fn corners_of(tab: BrowserTab, line: Str) -> List<(Int, F64)> {
  (pace, pairs) = (pace_of_axis(tab), tab.attribute(css(line), "points") else "")
  pairs.words().list().map(pair => {
    (x, y) = pair.cut(',')
    (nearest((x.to_float() else panic("no x")) * pace), y?.to_float() else panic("no y"))
  })
}
