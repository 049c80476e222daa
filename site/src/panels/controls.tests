import test_tabs { BrowserTab, becomes_true, css, open_tab, role, wait }
import ../driving { drag, open_roaster, open_with_setup, sliders, wait_for_clock, wait_for_score }
import ../looking { color_at, develop, follow, is_enamel, is_steel, play_until }
import ../roaster { twins_by_slow_start }
import ../setup { Setup }
import ../world { World }

with test_tabs

test "the sliders show their settings, and a design brings its own" {
  set_time_limit(4m)
  tab = open_roaster()
  tab.type("Blower", "35")
  tab.type("Heat", "320")
  expect sliders(tab) == ["35%", "320 °C"]

  tab.click("Twins")
  develop(tab)
  expect sliders(tab) == ["57%", "265 °C"]
  expect is_steel(color_at(tab, 8.0, 27.0)) and is_enamel(color_at(tab, 11.5, 25.0))
}

test "a double click on the main button counts as one press" {
  set_time_limit(4m)
  tab = open_roaster()
  wait(3s)
  tab.double_click(css("button.primary"))
  wait(6s)
  expect tab.is_visible("Batch 1") and tab.count(css(".score")) == 1

  tab.double_click(css("button.primary"))
  expect tab.is_visible("Batch 2") and tab.is_visible("Green beans are pouring in.")
}

test "a press that comes while the batch is falling leaves it to be scored" {
  tab = open_tab("/")
  tab.click("Drop the batch")
  expect tab.attribute("Dropping…", "aria-disabled") == "true"
  tab.press_in("Dropping…", "enter")
  expect tab.is_visible("Batch 1") and tab.is_focused("Dropping…")
}

fn pause_and_fast_forward(tab: BrowserTab) -> List<Bool> {
  ["Pause", "Fast forward"].map(switch => tab.attribute(switch, "aria-pressed") == "true")
}

test "a new batch or a drop ends a pause, and leaves Fast forward on" {
  tab = open_tab("/")
  for button in ["Fast forward", "Pause", "Twins"] { tab.click(button) }
  expect tab.is_visible("Batch 2") and pause_and_fast_forward(tab) == [false, true]

  tab.click("Pause")
  expect pause_and_fast_forward(tab) == [true, true]
  tab.click("Drop the batch")
  expect pause_and_fast_forward(tab) == [false, true]
}

// ## Knock

fn is_available(tab: BrowserTab) -> Bool { tab.attribute("Knock", "aria-disabled") == "false" }
fn is_touring(tab: BrowserTab) -> Bool { tab.stored(:local, "setup") is none }

// One knock more or less would leave other beans in these places.
fn expect_same_beans(tab: BrowserTab, edit twin: World) {
  for id in [7, 150, 300, 450] { follow(tab, edit twin, id) }
}

test "three presses in one second are one knock, and none is saved up for the next" {
  set_time_limit(8m)
  (tab, setup) = (open_roaster(), Setup.of(:fountain))
  var twin = World.new(1)
  play_until(tab, edit twin, setup, world => world.roaster.seconds() == 10)
  tab.press("p")
  expect tab.texts(role(:timer)) == ["0:10"] and is_available(tab) and is_touring(tab)
  for _ in 0..3 {
    tab.click("Knock")
    expect not is_available(tab) and tab.is_focused("Knock")
  }

  // Undo has nothing to take back.
  expect not is_touring(tab) and tab.is_disabled("Undo")
  twin.knock(setup)
  play_until(tab, edit twin, setup, world => world.roaster.seconds() == 11)
  tab.press("p")
  expect tab.texts(role(:timer)) == ["0:11"] and is_available(tab)
  tab.press("k")
  twin.knock(setup)
  play_until(tab, edit twin, setup, world => world.roaster.seconds() == 14)
  expect_same_beans(tab, edit twin)
}

fn expect_no_knock(tab: BrowserTab) {
  expect not is_available(tab)
  tab.press_in("Knock", "enter")
  tab.press("k")
  tab.point_at("Knock", 10.0, 10.0)
  tab.pointer_down()
  tab.pointer_up()
  expect tab.is_focused("Knock") and is_touring(tab)
}

test "a press in the pour, a pause or the drop, or with the batch on the tray, does nothing" {
  set_time_limit(8m)
  (tab, setup) = (open_roaster(), Setup.of(:fountain))
  var twin = World.new(1)
  play_until(tab, edit twin, setup, world => world.steps >= 120)
  tab.press("p")
  expect_no_knock(tab)
  play_until(tab, edit twin, setup, world => world.roaster.seconds() == 1)
  expect_no_knock(tab)
  play_until(tab, edit twin, setup, world => world.roaster.seconds() == 4)
  expect_same_beans(tab, edit twin)

  // Following no bean lets the tour go on.
  drag(tab, [(3.0, 10.0)])
  tab.click("Drop the batch")
  expect_no_knock(tab)
  wait_for_score(tab, within: 10s)
  expect_no_knock(tab)
  expect becomes_true(11s, () => tab.is_visible("Batch 2"))
}

test "a k that's typed in the profile isn't a knock, and one that's held down is just one" {
  set_time_limit(4m)
  tab = open_roaster()
  wait_for_clock(tab, "0:01")
  for field in ["New point at", "Time of the point", "Blower of the point", "Heat of the point"] {
    tab.press_in(field, "k")
    expect tab.value(field).contains("k") and is_available(tab) and is_touring(tab)
  }

  tab.focus("Pause")
  tab.key_down("k")
  expect not is_available(tab) and not is_touring(tab)
  wait_for_clock(tab, "0:02")
  tab.key_repeat("k")
  expect is_available(tab)
}

test "fast-forwarding gives one knock in each second of the clock" {
  set_time_limit(4m)
  tab = open_roaster()
  tab.set_frame_rate(30)
  tab.click("Fast forward")
  var knocks = List<Text>()
  while tab.texts(role(:timer)) != ["0:04"] {
    if is_available(tab) { knocks.extend(tab.texts(role(:timer))) }
    tab.press("k")
    wait(50ms)
  }

  expect knocks == ["0:00", "0:01", "0:02", "0:03"]
}

test "a knock leaves the profile in charge" {
  set_time_limit(8m)
  tab = open_with_setup(twins_by_slow_start(:dark))
  wait_for_clock(tab, "0:20")
  tab.click("Knock")
  expect not is_available(tab)
  wait_for_clock(tab, "1:07")
  expect sliders(tab) == ["56%", "200 °C"] and not tab.is_visible("Resume profile")
}

test "on a phone, Knock shares the main button's row and takes a tap" {
  set_time_limit(4m)
  tab = open_roaster(has_touch_screen: true)
  for width in [320, 360, 430, 620, 390] {
    tab.resize(width, 844)
    boxes = tab.bounding_boxes(css(".roasting button"))
    expect boxes.size == 5 and not tab.overflows_horizontally(css("html"))
    for k, box in boxes {
      expect box.y == boxes[0].y and box.width >= 44.0 and box.height == 44.0
      expect not boxes[..k].any(other => other.overlaps(box))
    }
  }

  knock = tab.bounding_box("Knock")
  expect knock.y + knock.height <= 844.0
  wait_for_clock(tab, "0:01")
  tab.tap("Knock")
  expect not is_available(tab) and not is_touring(tab)
}
