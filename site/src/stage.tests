import test_tabs { BrowserTab, css }
import ./looking { color_at, develop, is_enamel, is_steel, open_roaster }

with test_tabs

fn press_keys(tab: BrowserTab, keys: Str) {
  for key in keys.split(' ') { tab.press(key) }
}

test "a wall can be drawn with the keyboard alone" {
  set_time_limit(4m)
  tab = open_roaster()
  tab.press("tab")
  expect tab.is_focused(css("canvas"))

  press_keys(tab, "shift+up shift+up space shift+right right space shift+right")
  develop(tab)
  expect is_steel(color_at(tab, 34.0, 17.0)) and is_enamel(color_at(tab, 39.2, 17.0))
}
