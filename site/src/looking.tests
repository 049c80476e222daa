// Helpers for the tests that look at the picture. Places are in the board's cells.
import json
import shading { Vec2 }
import test_tabs { BrowserTab, TestColor, becomes_true, css, open_blank_tab, role, wait }
import ./roaster { Setup }
import ./world { World }

// Drawing is slow without a real GPU, so it's only turned on by `develop`.
pub fn open_roaster(has_touch_screen: Bool = false, browser: Str = "tab") -> BrowserTab {
  tab = open_blank_tab(browser: browser)
  tab.add_gpu()
  if has_touch_screen { tab.add_touch_screen() }
  tab.resize(1100, 640)
  tab.visit("/")
  tab.set_gpu_drawing(false)
  tab.set_frame_rate(15)
  tab
}

// A browser that has kept this setup, so that it's the first batch that roasts in it.
pub fn open_with_setup(setup: Setup) -> BrowserTab {
  tab = open_roaster()
  tab.store(:local, "setup", json.encode(setup))
  tab.reload()
  tab.set_gpu_drawing(false)
  tab
}

pub fn sliders(tab: BrowserTab) -> List<Text> { tab.texts(css("[aria-label=Roaster] output")) }

pub fn wait_for_clock(tab: BrowserTab, time: Str) {
  expect becomes_true(2m, () => tab.texts(role(:timer)) == [time])
}

pub fn wait_for_score(tab: BrowserTab) {
  expect becomes_true(2m, () => tab.is_visible("New batch"))
}

pub fn drop_and_score(tab: BrowserTab) {
  tab.click("Drop the batch")
  wait_for_score(tab)
}

pub fn press_on_entry(tab: BrowserTab, number: Int, button: Str) {
  tab.click(css("[aria-label='Entry for batch {number}'] button", text: button))
}

pub fn kept_setup(tab: BrowserTab) -> Setup {
  json.decode<Setup>(tab.stored(:local, "setup") else "")
}

// Lets two frames be drawn.
pub fn develop(tab: BrowserTab) {
  tab.set_gpu_drawing(true)
  wait(140ms)
  tab.set_gpu_drawing(false)
}

// A roast always goes the same way. So a test can run a copy of the page's world beside it, to
// learn where to look. This runs the copy until it's ready, and then the page for as long, and
// pauses it.
pub fn play_until(tab: BrowserTab, edit twin: World, setup: Setup, is_ready: fn(World) -> Bool) {
  if tab.attribute("Pause", "aria-pressed") == "true" { tab.click("Pause") }
  var fifths = 0
  while not is_ready(twin) {
    for _ in 0..12 { twin.step(setup) }
    fifths += 1
    if fifths > 60 * 5 { panic("the world wasn't ready after a minute") }
  }

  wait(200ms * fifths)
  tab.click("Pause")
  develop(tab)
}

// Presses on a bean with the Follow tool, both in the page and in its copy.
pub fn follow(tab: BrowserTab, edit twin: World, id: Int) {
  at = twin.figures[id].at
  twin.follow_bean_at(at)
  tab.click("Follow")
  drag(tab, [(F64(at.x), F64(at.y))])
  develop(tab)
  expect tab.has_text(css("p.followed"), "Bean {id + 1}:")
}

// The colors at 24 points on a circle.
pub fn colors_around(tab: BrowserTab, middle: Vec2, radius: F32) -> List<TestColor> {
  List.filled_by(24, k => color_of(tab, middle + shading.direction(F32(k) * 0.2618) * radius))
}

pub fn color_of(tab: BrowserTab, at: Vec2) -> TestColor { color_at(tab, F64(at.x), F64(at.y)) }

// This is worked out apart from the page's own camera, so that a mistake in that one shows.
pub fn pixel_of(tab: BrowserTab, x: F64, y: F64) -> (F64, F64) {
  canvas = tab.bounding_box(css("canvas"))
  scale = min(canvas.width / 73.0, canvas.height / 82.0)
  (canvas.width / 2.0 + (x - 31.0) * scale, canvas.height / 2.0 + (y - 34.5) * scale)
}

pub fn color_at(tab: BrowserTab, x: F64, y: F64) -> TestColor {
  (across, down) = pixel_of(tab, x, y)
  tab.color_at(css("canvas"), across, down)
}

pub fn drag(tab: BrowserTab, path: [(F64, F64)]) {
  for k, (x, y) in path {
    (across, down) = pixel_of(tab, x, y)
    tab.point_at(css("canvas"), across, down)
    if k == 0 { tab.pointer_down() }
  }

  tab.pointer_up()
}

// The colors at a grid of points, which has this many on a side.
pub fn colors_in(
  tab: BrowserTab,
  from: (F64, F64),
  to: (F64, F64),
  side: Int = 12,
) -> List<TestColor> {
  List.filled_by(side * side, k => {
    (across, down) = (F64(k % side) / F64(side - 1), F64(k / side) / F64(side - 1))
    color_at(tab, from.0 + (to.0 - from.0) * across, from.1 + (to.1 - from.1) * down)
  })
}

// How many of twelve points, spread along a line, have a color that passes the test.
pub fn count_along(
  tab: BrowserTab,
  from: (F64, F64),
  to: (F64, F64),
  passes: fn(TestColor) -> Bool,
) -> Int {
  List
    .filled_by(12, k => F64(k) / 11.0)
    .count(t => passes(color_at(tab, from.0 + (to.0 - from.0) * t, from.1 + (to.1 - from.1) * t)))
}

pub fn is_raw_bean(color: TestColor) -> Bool { color.g >= color.r and color.r > color.b + 12 }
pub fn is_enamel(color: TestColor) -> Bool { color.b > color.r + 15 and color.b < 110 }
pub fn is_linen(color: TestColor) -> Bool { color.r > color.g > color.b > 140 }
pub fn is_copper(color: TestColor) -> Bool { color.r > color.g + 25 and color.g > color.b }
pub fn is_steel(color: TestColor) -> Bool { color.r > 110 and (color.r - color.b).abs() < 25 }
pub fn is_ink(color: TestColor) -> Bool { color.b > 200 and color.b > color.r + 50 }

// The glow has less blue than this, and a thread has more green than blue.
pub fn is_steam(color: TestColor) -> Bool {
  color.b > 58 and color.b >= color.g and color.r > color.g
}

pub fn is_chaff(color: TestColor) -> Bool { color.r > 200 and color.g > 170 and color.b > 120 }

// Nothing else is this near to white.
pub fn is_spark(color: TestColor) -> Bool { color.r > 230 and color.g > 225 and color.b > 185 }

// Steam is paler, and the glow is redder.
pub fn is_smoke(color: TestColor) -> Bool {
  65 < color.g < 95 and (color.g - color.b).abs() < 8 and color.r < color.g + 20
}

pub fn is_halo(color: TestColor) -> Bool { color.r > color.g + 35 }
