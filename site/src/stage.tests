import json
import test_tabs { BrowserTab, css, wait }
import ./chamber
import ./driving { drag, open_roaster }
import ./gesture { Tool }
import ./looking { color_at, develop, is_enamel, is_steel }
import ./roaster { Setup }

with test_tabs

fn press_keys(tab: BrowserTab, keys: Str) {
  for key in keys.split(' ') { tab.press(key) }
}

test "a wall can be drawn with the keyboard alone" {
  set_time_limit(4m)
  tab = open_roaster()
  tab.press("tab")
  expect tab.is_focused(css("canvas"))

  press_keys(tab, "shift+up shift+up space shift+right right space shift+right")
  develop(tab)
  expect is_steel(color_at(tab, 34.0, 17.0)) and is_enamel(color_at(tab, 39.2, 17.0))
}

// The chamber's solid cells and its jets, if they've been changed, and the bean that's followed.
fn outcome(tab: BrowserTab) -> (List<Bool>?, chamber.Jets?, List<Text>) {
  setup = json.try_decode<Setup>(tab.stored(:local, "setup") else "")
  (setup?.chamber.solids(), setup?.chamber.jets, tab.texts(css("p.followed")))
}

// A page of its own, paused, with this tool in hand and something to use it on.
fn open_with(tool: Tool, browser: Str) -> BrowserTab {
  tab = open_roaster(browser: browser)
  if tool == :lens { wait(2500ms) }
  tab.click("Pause")
  tab.click(tool.title)
  tab
}

test "each tool does the same from the keyboard as under the pointer" {
  set_time_limit(8m)
  tool = each(Tool.all)
  pointed = open_with(tool, "pointer")
  untouched = outcome(pointed)
  drag(pointed, [(25.5, 43.0), (20.5, 43.0), (20.5, 38.0)])
  expected = outcome(pointed)
  expect expected != untouched
  pointed.close()

  typed = open_with(tool, "keyboard")
  typed.focus(css("canvas"))
  press_keys(typed, "shift+left shift+down shift+down shift+down down")
  press_keys(typed, "enter shift+left shift+up")

  // Following a bean takes one press, and has nothing to let go of.
  if tool != :lens { press_keys(typed, "enter shift+up") }
  expect outcome(typed) == expected
}

test "a stroke ends when the focus leaves, and a Space after a click draws nothing" {
  set_time_limit(4m)
  tab = open_roaster()
  press_keys(tab, "tab space right")
  expect tab.count(css(".cross.down")) == 1
  press_keys(tab, "tab")
  expect tab.count(css(".cross")) == 0
  tab.click("Undo")

  drag(tab, [(30.0, 66.0)])
  press_keys(tab, "space space")
  expect tab.is_focused(css("canvas")) and tab.is_disabled("Undo")
}
