import test_tabs { BrowserTab, becomes_true, css }
import ../driving {
  corners_of, figure, listed_points, nearest, number_in, open_with_setup, pace_of_axis, sliders,
  slow_start_points, wait_for_clock,
}
import ../profile { profile_of }
import ../roaster { twins_by_slow_start }
import ../setup { Setup }

with test_tabs

// What a strip's line says, by the strip's own scale: where each value begins, and where it ends.
fn read_strip(tab: BrowserTab, strip: Str, line: Str) -> (List<(Int, Int)>, Int) {
  [_, high, low] = tab.texts(css("{strip} text")).map(label => {
    F64(label.replace(" °C", "").replace("%", "").to_int() else 0)
  }) else panic("it has a title and two ends")

  top = number_in(tab, "{strip} line:first-of-type", "y1")
  bottom = number_in(tab, "{strip} line:last-of-type", "y1")
  corners = corners_of(tab, "{strip} {line}")
  var changes = List<(Int, Int)>()
  for (second, y) in corners {
    value = nearest(high + (low - high) * (y - top) / (bottom - top))
    if changes.last()?.1 != value { changes.push((second, value)) }
  }

  (changes, corners[corners.size - 1].0)
}

test "the chart shows what was really used, the profile still to come, and first crack" {
  set_time_limit(10m)
  tab = open_with_setup(twins_by_slow_start(none))
  expect tab.texts(css(".axis text")) == ["0:00", "0:15", "0:30", "0:45", "1:00", "1:15"]
  expect read_strip(tab, ".blower", ".coming")
    == ([(0, 60), (1, 59), (31, 58), (61, 57), (66, 56), (71, 55), (76, 54)], 80)

  wait_for_clock(tab, "0:20")
  tab.type("Heat", "170")
  wait_for_clock(tab, "1:07")
  tab.click("Pause")
  expect sliders(tab) == ["59%", "170 °C"] and tab.count(css(".coming.faint")) == 2
  expect read_strip(tab, ".blower", ".used") == ([(0, 60), (1, 59)], 67)
  expect read_strip(tab, ".heat", ".used") == ([(0, 180), (20, 170)], 67)

  tab.click("Resume profile")
  expect sliders(tab) == ["56%", "200 °C"] and listed_points(tab) == slow_start_points
  expect read_strip(tab, ".blower", ".coming") == ([(67, 56), (71, 55), (76, 54)], 80)
  expect read_strip(tab, ".heat", ".coming").0[..2] == [(67, 200), (69, 205)]
  expect tab.count(css(".crack")) == 0

  tab.click("Pause")
  expect becomes_true(40s, () => tab.count(css(".crack")) == 1)
  tab.click("Drop the batch")
  crack = timing.text(nearest(number_in(tab, ".crack line", "x1") * pace_of_axis(tab)))
  expect tab.texts(css(".crack text")) == ["First crack at {crack}"]
  expect figure(tab, "First crack") == crack
  expect read_strip(tab, ".heat", ".used").0[..3] == [(0, 180), (20, 170), (67, 200)]
  expect tab.count(css(".coming")) == 0
  expect becomes_true(10s, () => tab.is_visible("Changed by hand"))
}

test "the time axis reaches the end of the longest profile, but only while that's switched on" {
  set_time_limit(4m)
  longest = profile_of([(0, 0, 350), (600, 100, 150)])
  tab = open_with_setup(Setup { ..twins_by_slow_start(none), profile: longest })
  expect tab.texts(css(".axis text")) == ["0:00", "2:00", "4:00", "6:00", "8:00", "10:00"]
  expect tab.texts(css(".strip text")) == ["Heat", "350 °C", "150 °C", "Blower", "100%", "0%"]

  tab.click("Use profile")
  expect tab.texts(css(".axis text")).last() == "1:15" and tab.count(css(".coming")) == 0
  expect tab.texts(css(".strip text")) == ["Heat", "350 °C", "300 °C", "Blower", "20%", "0%"]
}
