import test_tabs { BrowserTab, css, open_tab }

with test_tabs

// These tests need no picture, so they do without a GPU.
fn open_twins() -> BrowserTab {
  tab = open_tab("/")
  tab.click("Twins")
  tab.click("Jets")
  tab
}

test "undo takes back the last jet's setting, and leaves the other jet's" {
  tab = open_twins()
  tab.type("Valve", "30")
  tab.click("Next jet")
  tab.type("Valve", "50")
  tab.type("Valve", "40")
  tab.click("Undo")
  expect tab.value("Valve") == "30"
}
