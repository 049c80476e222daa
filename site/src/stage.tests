import json
import test_tabs { BrowserTab, css, open_tab, wait }
import ./chamber
import ./driving { drag, figures, open_roaster, pixel_of }
import ./gesture { Tool }
import ./looking { color_at, count_along, develop, is_copper, is_enamel, is_raw_bean, is_steel }
import ./setup { Setup }

with test_tabs

// ## The keyboard

fn press_keys(tab: BrowserTab, keys: Str) {
  for key in keys.split(' ') { tab.press(key) }
}

test "a wall can be drawn with the keyboard alone" {
  set_time_limit(4m)
  tab = open_roaster()
  tab.press("tab")
  expect tab.is_focused(css("canvas"))

  press_keys(tab, "shift+up shift+up space shift+right right space shift+right")
  develop(tab)
  expect is_steel(color_at(tab, 34.0, 17.0)) and is_enamel(color_at(tab, 39.2, 17.0))
}

// The chamber's solid cells and its jets, if they've been changed, and the bean that's followed.
fn outcome(tab: BrowserTab) -> (List<Bool>?, chamber.Jets?, List<Text>) {
  setup = json.try_decode<Setup>(tab.stored(:local, "setup") else "")
  (setup?.chamber.solids(), setup?.chamber.jets, tab.texts(css("p.followed")))
}

// A page of its own, paused, with this tool in hand and something to use it on.
fn open_with(tool: Tool, browser: Str) -> BrowserTab {
  tab = open_roaster(browser: browser)
  if tool == :lens { wait(2500ms) }
  tab.click("Pause")
  tab.click(tool.title)
  tab
}

test "each tool does the same from the keyboard as under the pointer" {
  set_time_limit(8m)
  tool = each(Tool.all)
  pointed = open_with(tool, "pointer")
  untouched = outcome(pointed)
  drag(pointed, [(25.5, 43.0), (20.5, 43.0), (20.5, 38.0)])
  expected = outcome(pointed)
  expect expected != untouched
  pointed.close()

  typed = open_with(tool, "keyboard")
  typed.focus(css("canvas"))
  press_keys(typed, "shift+left shift+down shift+down shift+down down")
  press_keys(typed, "enter shift+left shift+up")

  // Following a bean takes one press, and has nothing to let go of.
  if tool != :lens { press_keys(typed, "enter shift+up") }
  expect outcome(typed) == expected
}

test "a stroke ends when the focus leaves, and a Space after a click draws nothing" {
  set_time_limit(4m)
  tab = open_roaster()
  press_keys(tab, "tab space right")
  expect tab.count(css(".cross.down")) == 1
  press_keys(tab, "tab")
  expect tab.count(css(".cross")) == 0
  tab.click("Undo")

  drag(tab, [(30.0, 66.0)])
  press_keys(tab, "space space")
  expect tab.is_focused(css("canvas")) and tab.is_disabled("Undo")
}

// ## The pointer

test "a wall appears under the pointer, and can be erased and brought back" {
  set_time_limit(4m)
  tab = open_roaster()
  tab.click("Mirror")
  drag(tab, [(4.0, 30.0), (4.0, 48.0), (12.0, 48.0)])
  develop(tab)
  expect is_steel(color_at(tab, 4.0, 40.0)) and is_steel(color_at(tab, 57.0, 40.0))

  tab.click("Erase")
  drag(tab, [(4.0, 36.0), (4.0, 44.0)])
  develop(tab)
  expect is_enamel(color_at(tab, 4.0, 40.0)) and is_steel(color_at(tab, 4.0, 32.0))

  tab.click("Undo")
  develop(tab)
  expect is_steel(color_at(tab, 4.0, 40.0))
}

test "a jet can be added, set and removed" {
  set_time_limit(4m)
  tab = open_roaster()
  tab.click("Jets")
  drag(tab, [(8.0, 30.0), (6.5, 46.0)])
  tab.type("Aim", "-20")
  develop(tab)
  expect is_copper(color_at(tab, 6.5, 46.9))
  expect tab.texts(css(".jet output")) == ["60%", "-20°"]

  tab.click("Remove jet")
  develop(tab)
  expect is_enamel(color_at(tab, 6.5, 46.9))
  expect tab.texts(css(".jet output")) == ["100%", "0°"]
}

test "a knob that reaches past the window's frame can still be turned" {
  set_time_limit(4m)
  tab = open_roaster()
  tab.click("Jets")
  drag(tab, [(10.5, 8.0)])
  tab.type("Valve", "100")
  drag(tab, [(10.5, -4.0), (17.5, 0.0)])
  expect tab.value("Aim") == "45"
}

test "a second finger doesn't disturb the wall that the first is drawing" {
  set_time_limit(4m)
  tab = open_roaster(has_touch_screen: true)
  (start, end, other) =
    (pixel_of(tab, 4.0, 30.0), pixel_of(tab, 4.0, 48.0), pixel_of(tab, 56.0, 40.0))
  tab.finger_down(css("canvas"), start.0, start.1)
  tab.finger_down(css("canvas"), other.0, other.1, finger: 2)
  tab.finger_move(css("canvas"), other.0, other.1 + 20.0, finger: 2)
  tab.finger_up(finger: 2)
  tab.finger_move(css("canvas"), end.0, end.1)
  tab.finger_up()
  develop(tab)
  expect is_steel(color_at(tab, 4.0, 44.0)) and is_enamel(color_at(tab, 56.0, 41.0))
}

// ## The GPU

test "a browser with no GPU is told so" {
  expect open_tab("/").is_visible("This page needs WebGPU.")
}

test "a roast outlasts the loss of the GPU" {
  set_time_limit(4m)
  tab = open_roaster()
  wait(4s)
  tab.lose_gpu(missing_for: 1s)
  wait(2500ms)
  develop(tab)
  expect count_along(tab, (26.0, 38.0), (35.0, 38.0), is_raw_bean) >= 4
  expect figures(tab)[3..]
    == ["In chamber 480", "In chute 0", "On tray 0", "First crack –", "Scorched 0"]
}
