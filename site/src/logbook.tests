import test_tabs { BrowserTab, becomes_true, css, wait }
import ./deeds { Deed, act }
import ./designs { Design }
import ./driving {
  corners_of, drop_and_score, kept_setup, listed_points, open_roaster, open_with_setup,
  press_on_entry, reload, sliders, slow_start_points, wait_for_clock, wait_for_score,
}
import ./profile { profile_of }
import ./roaster { twins_by_slow_start }
import ./setup { Setup }

with test_tabs

// The batch numbers in the log, from the top.
fn numbers(tab: BrowserTab) -> List<Text> {
  tab.texts(css(".log tbody td:first-child:not([colspan])"))
}

// What the newest entry says.
fn newest(tab: BrowserTab) -> List<Text> { tab.texts(css(".log tbody tr:first-child td"))[..9] }

test "a batch is logged once, never changes, and is followed by the next number after a reload" {
  set_time_limit(8m)
  tab = open_roaster()
  tab.click("Medium")
  wait_for_score(tab)
  entry: List<Text> = [
    "1",
    "75",
    "Medium",
    "A good cup, with a few stragglers.",
    "0",
    "0:37",
    "0:54",
    "216 °C",
    "31%",
  ]
  expect newest(tab) == entry

  tab.click("Dark")
  tab.type("Heat", "300")
  wait(2s)
  expect numbers(tab) == ["1"] and newest(tab) == entry

  reload(tab)
  expect numbers(tab) == ["1"] and newest(tab) == entry and tab.is_visible("Batch 2")
  wait_for_clock(tab, "0:01")
}

test "a batch that's all blown out has dashes for what never happened" {
  set_time_limit(8m)
  tab = open_with_setup(Setup { ..Setup.of(:fountain), blower: 100 })
  wait_for_score(tab)
  expect newest(tab)
    == ["1", "0", "Medium", "Grassy and sour. Too many beans stayed pale.", "0", "–", "–", "–", "–"]
}

test "neither the tour's batches nor one that's replaced is logged" {
  set_time_limit(4m)
  tab = open_roaster()
  drop_and_score(tab)
  tab.click("Dark")
  tab.click("New batch")
  tab.click("Drop the batch")
  tab.click("Bucket")
  wait(1s)
  expect numbers(tab).is_empty()

  drop_and_score(tab)
  expect numbers(tab) == ["3"]
}

fn is_changed_by_hand(tab: BrowserTab) -> Bool { newest(tab)[3].ends_with("Changed by hand") }

test "an entry says it was changed by hand just for a change between the pour's end and the drop" {
  set_time_limit(10m)
  tab = open_roaster()
  for deed in [
    Deed.draw_a_wall,
    :move_the_blower,
    :move_the_heat,
    :turn_a_valve,
    :choose_a_goal,
    :add_a_point,
    :switch_the_profile,
  ] {
    wait_for_clock(tab, "0:01")
    act(tab, deed)
    drop_and_score(tab)
    expect is_changed_by_hand(tab)
    tab.click("New batch")
  }

  // A change counts even if it's taken back before the next step.
  wait_for_clock(tab, "0:01")
  for button in ["Pause", "Light", "Dark"] { tab.click(button) }
  drop_and_score(tab)
  expect is_changed_by_hand(tab)

  tab.click("New batch")
  tab.click("Light")
  wait_for_clock(tab, "0:01")
  for button in ["Light", "Mirror", "Remove the point at 0:00", "Drop the batch"] {
    tab.click(button)
  }

  act(tab, :move_the_heat)
  wait_for_score(tab)
  expect numbers(tab).size == 9 and not is_changed_by_hand(tab)
}

test "two tabs that finish a batch at the same moment each log it, and both entries last" {
  set_time_limit(4m)
  tabs = [open_roaster(), open_roaster()]
  for tab in tabs { tab.click("Pause") }
  tabs[0].click("Light")
  tabs[1].click("Dark")
  for tab in tabs { tab.click("Drop the batch") }
  for tab in tabs { wait_for_score(tab) }
  wait(1s)
  grades = tabs[0].texts(css(".log tbody td:nth-child(3)"))
  expect grades.sorted() == ["Dark", "Light"]
  for tab in tabs {
    expect tab.texts(css(".log tbody td:nth-child(3)")) == grades and tab.is_visible("Batch 1")
    reload(tab)
    expect tab.texts(css(".log tbody td:nth-child(3)")) == grades and tab.is_visible("Batch 2")
  }
}

test "one entry at a time is compared, on the present batch's axes, until it's switched off" {
  set_time_limit(4m)
  tab = open_with_setup(Setup.of(:fountain))
  wait_for_clock(tab, "0:04")
  wait(500ms)
  drop_and_score(tab)
  first = corners_of(tab, "polyline.middle")
  tab.click("New batch")
  wait_for_clock(tab, "0:02")
  drop_and_score(tab)

  press_on_entry(tab, 2, "Compare")
  expect corners_of(tab, "polyline.compared").size == 3
  press_on_entry(tab, 1, "Compare")
  expect corners_of(tab, "polyline.compared") == first and first.size == 5
  expect tab.count(css(".log [aria-pressed=true]")) == 1 and tab.is_visible("Violet: batch 1")

  press_on_entry(tab, 1, "Compare")
  expect tab.count(css(".compared")) == 0
}

test "the log keeps the latest twenty, and a comparison ends when its entry goes" {
  set_time_limit(10m)
  tab = open_with_setup(Setup.of(:fountain))
  drop_and_score(tab)
  press_on_entry(tab, 1, "Compare")
  for _ in 2..=21 {
    expect tab.count(css("polyline.compared")) == 1
    tab.click("New batch")
    drop_and_score(tab)
  }

  latest = List.filled_by(20, k => "{21 - k}")
  expect numbers(tab) == latest and tab.count(css(".compared")) == 0
  tab.reload()
  expect numbers(tab) == latest and tab.is_visible("Batch 22")
}

test "Twins by Slow start is logged the same at any pace, and can be compared and roasted again" {
  set_time_limit(12m)
  tab = open_with_setup(twins_by_slow_start(:dark))
  if each(false, true) {
    for frame_rate in [13, 60, 9, 31, 20] {
      tab.set_frame_rate(frame_rate)
      for button in ["Fast forward", "Pause", "Pause"] {
        tab.click(button)
        wait(1130ms)
      }
    }
  }

  wait_for_score(tab)
  expect tab.texts(css(".stage text")) == ["Dark 475", "Burnt 5"]
  expect newest(tab) == [
    "1",
    "90",
    "Dark",
    "A good cup, with a few stragglers.",
    "0",
    "1:26",
    "1:44",
    "212 °C",
    "17%",
  ]

  tab.click("Bucket")
  expect listed_points(tab) == slow_start_points and not tab.is_checked("Use profile")
  expect sliders(tab) == ["70%", "280 °C"]
  tab.click("Remove the point at 1:20")
  tab.click("Light")
  press_on_entry(tab, 1, "Compare")
  expect corners_of(tab, "polyline.compared").last()?.0 == 104
  press_on_entry(tab, 1, "Roast again")
  expect tab.is_visible("Batch 3") and tab.is_visible("Green beans are pouring in.")
  expect kept_setup(tab) == twins_by_slow_start(:dark) and sliders(tab) == ["60%", "180 °C"]
  expect listed_points(tab) == slow_start_points and tab.is_checked("Use profile")
  expect corners_of(tab, "polyline.compared").map(corner => corner.0) == List.filled_by(105, k => k)
  expect tab.attribute(css("polyline.compared"), "points")?.ends_with(" 260.0,52.8") == true
  expect numbers(tab) == ["1"]

  tab.click("Undo")
  expect kept_setup(tab) == Setup {
    ..twins_by_slow_start(:dark),
    chamber: Design.bucket.chamber(),
    profile: profile_of([(0, 60, 180), (60, 58, 180)]),
  }
}

test "a roast is repeated as it was when its pour ended, whatever came before or after" {
  set_time_limit(4m)
  is_taken_over = each(false, true)
  tab = open_with_setup(twins_by_slow_start(:dark))
  act(tab, :draw_a_wall)
  tab.click("Light")
  if is_taken_over { tab.type("Heat", "300") }
  poured = kept_setup(tab)

  wait_for_clock(tab, "0:01")
  for deed in [
    Deed.clear_the_walls,
    :move_the_blower,
    :choose_a_goal,
    :add_a_point,
    :switch_the_profile,
  ] {
    act(tab, deed)
  }

  wait_for_score(tab)
  reload(tab)
  press_on_entry(tab, 1, "Roast again")
  expect kept_setup(tab) == poured and tab.is_visible("Resume profile") == is_taken_over
  expect sliders(tab) == ["60%", if is_taken_over { "300 °C" } else { "180 °C" }]

  wait_for_clock(tab, "0:01")
  drop_and_score(tab)
  expect numbers(tab) == ["3", "1"] and not is_changed_by_hand(tab)
}

test "a knocked batch is logged as changed by hand, and roasting it again repeats no knock" {
  set_time_limit(8m)
  tab = open_roaster()
  wait_for_clock(tab, "0:20")
  tab.click("Knock")
  wait_for_score(tab)
  expect numbers(tab) == ["1"] and is_changed_by_hand(tab)

  // This press comes in the pour, so it isn't a knock.
  press_on_entry(tab, 1, "Roast again")
  tab.press("k")
  wait_for_score(tab)
  expect numbers(tab) == ["2", "1"] and not is_changed_by_hand(tab)
}

test "a knock with no jet to move toward uses up its second, and leaves the roast as it was" {
  set_time_limit(8m)
  tab = open_roaster()
  tab.click("Jets")
  wait_for_clock(tab, "0:05")
  for button in ["Remove jet", "Knock", "Undo"] { tab.click(button) }
  expect tab.attribute("Knock", "aria-disabled") == "true"

  wait_for_score(tab)
  expect tab.texts(css(".stage text"))
    == ["Pale 12", "Light 93", "Medium 245", "Dark 126", "Burnt 4"]
  expect newest(tab)[1] == "75" and newest(tab)[5..7] == ["0:37", "0:54"]
  expect is_changed_by_hand(tab)
}

test "a batch that's dropped in its pour is logged with its drop at 0:00" {
  set_time_limit(4m)
  tab = open_roaster()
  tab.click("Medium")
  wait(1s)
  drop_and_score(tab)
  expect newest(tab) == [
    "1",
    "0",
    "Medium",
    "Grassy and sour. Too many beans stayed pale.",
    "0",
    "–",
    "0:00",
    "20 °C",
    "–",
  ]
}

test "a goal that's chosen as the batch falls judges it, but isn't part of its recipe" {
  set_time_limit(8m)
  tab = open_roaster()
  tab.click("Medium")
  expect becomes_true(2m, () => tab.is_visible("Dropping…"))
  tab.click("Dark")
  wait_for_score(tab)
  expect newest(tab)[1..4] == ["55", "Dark", "Lighter than you were aiming for."]

  press_on_entry(tab, 1, "Roast again")
  expect tab.attribute("Medium", "aria-pressed") == "true" and tab.is_disabled("Undo")
}
