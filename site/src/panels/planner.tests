import test_tabs { BrowserTab, css, open_tab, wait }
import ../driving { enter, listed_points, sliders, slow_start_points }

with test_tabs

pub fn enter_slow_start(tab: BrowserTab) {
  enter(tab, "Blower of the point", "60")
  enter(tab, "Heat of the point", "180")
  enter(tab, "New point at", "1:00")
  enter(tab, "Blower of the point", "58")
  enter(tab, "New point at", "1:20")
  enter(tab, "Blower of the point", "54")
  enter(tab, "Heat of the point", "240")
}

test "a profile can be typed in, which ends the tour and outlasts a reload" {
  tab = open_tab("/")
  expect listed_points(tab) == ["0:00 80% 270 °C"]
  enter_slow_start(tab)
  expect listed_points(tab) == slow_start_points and sliders(tab) == ["80%", "270 °C"]

  tab.reload()
  expect listed_points(tab) == slow_start_points and not tab.is_checked("Use profile")
  tab.click("Use profile")
  expect sliders(tab) == ["60%", "180 °C"]

  // An edit moves the sliders at once.
  enter(tab, "Heat of the point", "195")
  expect sliders(tab) == ["60%", "195 °C"]
}

test "points can be added, changed and removed with no typing" {
  tab = open_tab("/")
  for _ in 0..2 { tab.click("Add point") }
  tab.type("Time of the point, to slide", "600")
  tab.click("Add point")
  tab.click(css(".point", text: "0:30 80% 270 °C"))
  tab.type("Time of the point, to slide", "45")
  tab.type("Blower of the point, to slide", "33")
  tab.type("Heat of the point, to slide", "345")
  tab.click("Remove the point at 10:00")
  expect listed_points(tab) == ["0:00 80% 270 °C", "0:45 33% 345 °C", "9:30 80% 270 °C"]
}

test "a new point starts on the line, and stays chosen when it's retimed past another" {
  tab = open_tab("/")
  enter_slow_start(tab)
  enter(tab, "New point at", "1:07")
  enter(tab, "Time of the point", "0:10")
  expect listed_points(tab)[1] == "0:10 56% 200 °C"
  expect tab.texts(css(".point[aria-pressed=true]")) == ["0:10 56% 200 °C"]
}

// The reason shows, and has gone by the time that this returns.
fn expect_refusal(tab: BrowserTab, reason: Str) {
  expect tab.has_text(css(".toast"), reason)
  wait(9s)
  expect tab.count(css(".toast")) == 0
}

test "an edit that breaks a limit is refused with its reason, and changes nothing" {
  tab = open_tab("/")
  enter_slow_start(tab)
  for (field, text, reason) in [
    ("New point at", "1:00", "There's already a point at that time."),
    ("Time of the point", "1:00", "There's already a point at that time."),
    ("New point at", "10:01", "from 0:00 to 10:00"),
    ("Time of the point", "10:01", "from 0:00 to 10:00"),
    ("Time of the point", "1:20.5", "whole seconds"),
    ("Blower of the point", "101", "from 0 to 100%"),
    ("Blower of the point", "", "from 0 to 100%"),
    ("Heat of the point", "242", "in steps of 5"),
  ] {
    enter(tab, field, text)
    expect_refusal(tab, reason)
  }

  expect tab.value("Time of the point") == "1:20" and tab.value("Heat of the point") == "240"
  tab.click("Remove the point at 0:00")
  expect_refusal(tab, "There always has to be a point at 0:00.")
  tab.click(css(".points li:first-child .point"))
  enter(tab, "Time of the point", "0:05")
  expect_refusal(tab, "There always has to be a point at 0:00.")
  expect listed_points(tab) == slow_start_points

  for _ in 0..5 { tab.click("Add point") }
  eight = listed_points(tab)
  tab.click("Add point")
  expect_refusal(tab, "A profile can't have more than eight points.")
  expect eight.size == 8 and listed_points(tab) == eight
}

test "an edit that's refused doesn't end the tour" {
  tab = open_tab("/")
  tab.click("Remove the point at 0:00")
  expect tab.stored(:local, "setup") is none
  tab.click("Add point")
  expect tab.stored(:local, "setup") is not none
}
