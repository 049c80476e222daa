// Helpers for the tests that look at the picture. Places are in the board's cells.
import shading { Vec2 }
import test_tabs { BrowserTab, TestColor, css, wait }
import ./driving { drag, pixel_of }
import ./setup { Setup }
import ./world { World }

// Lets two frames be drawn.
pub fn develop(tab: BrowserTab) {
  tab.set_gpu_drawing(true)
  wait(140ms)
  tab.set_gpu_drawing(false)
}

// A roast always goes the same way. So a test can run a copy of the page's world beside it, to
// learn where to look. This runs the copy until it's ready, and then the page for as long, and
// pauses it.
pub fn play_until(tab: BrowserTab, edit twin: World, setup: Setup, is_ready: fn(World) -> Bool) {
  if tab.attribute("Pause", "aria-pressed") == "true" { tab.click("Pause") }
  var fifths = 0
  while not is_ready(twin) {
    for _ in 0..12 { twin.step(setup) }
    fifths += 1
    if fifths > 60 * 5 { panic("the world wasn't ready after a minute") }
  }

  wait(200ms * fifths)
  tab.click("Pause")
  develop(tab)
}

// Presses on a bean with the Follow tool, both in the page and in its copy.
pub fn follow(tab: BrowserTab, edit twin: World, id: Int) {
  at = twin.figures[id].at
  twin.follow_bean_at(at)
  tab.click("Follow")
  drag(tab, [(F64(at.x), F64(at.y))])
  develop(tab)
  expect tab.has_text(css("p.followed"), "Bean {id + 1}:")
}

// The colors at 24 points on a circle.
pub fn colors_around(tab: BrowserTab, middle: Vec2, radius: F32) -> List<TestColor> {
  List.filled_by(24, k => color_of(tab, middle + shading.direction(F32(k) * 0.2618) * radius))
}

pub fn color_of(tab: BrowserTab, at: Vec2) -> TestColor { color_at(tab, F64(at.x), F64(at.y)) }

pub fn color_at(tab: BrowserTab, x: F64, y: F64) -> TestColor {
  (across, down) = pixel_of(tab, x, y)
  tab.color_at(css("canvas"), across, down)
}

// The colors at a grid of points, which has this many on a side.
pub fn colors_in(
  tab: BrowserTab,
  from: (F64, F64),
  to: (F64, F64),
  side: Int = 12,
) -> List<TestColor> {
  List.filled_by(side * side, k => {
    (across, down) = (F64(k % side) / F64(side - 1), F64(k / side) / F64(side - 1))
    color_at(tab, from.0 + (to.0 - from.0) * across, from.1 + (to.1 - from.1) * down)
  })
}

// How many of twelve points, spread along a line, have a color that passes the test.
pub fn count_along(
  tab: BrowserTab,
  from: (F64, F64),
  to: (F64, F64),
  passes: fn(TestColor) -> Bool,
) -> Int {
  List
    .filled_by(12, k => F64(k) / 11.0)
    .count(t => passes(color_at(tab, from.0 + (to.0 - from.0) * t, from.1 + (to.1 - from.1) * t)))
}

pub fn is_raw_bean(color: TestColor) -> Bool { color.g >= color.r and color.r > color.b + 12 }
pub fn is_enamel(color: TestColor) -> Bool { color.b > color.r + 15 and color.b < 110 }
pub fn is_linen(color: TestColor) -> Bool { color.r > color.g > color.b > 140 }
pub fn is_copper(color: TestColor) -> Bool { color.r > color.g + 25 and color.g > color.b }
pub fn is_steel(color: TestColor) -> Bool { color.r > 110 and (color.r - color.b).abs() < 25 }
pub fn is_ink(color: TestColor) -> Bool { color.b > 200 and color.b > color.r + 50 }

// The glow has less blue than this, and a thread has more green than blue.
pub fn is_steam(color: TestColor) -> Bool {
  color.b > 58 and color.b >= color.g and color.r > color.g
}

pub fn is_chaff(color: TestColor) -> Bool { color.r > 200 and color.g > 170 and color.b > 120 }

// Nothing else is this near to white.
pub fn is_spark(color: TestColor) -> Bool { color.r > 230 and color.g > 225 and color.b > 185 }

// Steam is paler, and the glow is redder.
pub fn is_smoke(color: TestColor) -> Bool {
  65 < color.g < 95 and (color.g - color.b).abs() < 8 and color.r < color.g + 20
}

pub fn is_halo(color: TestColor) -> Bool { color.r > color.g + 35 }
