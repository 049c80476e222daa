import test_tabs { BrowserTab, becomes_true, css, role, wait }
import ./looking { drag, open_roaster, open_with_setup, wait_for_clock }
import ./panels/charts { corners_of }
import ./roaster { Setup }

with test_tabs

// The batch numbers in the log, from the top.
fn numbers(tab: BrowserTab) -> List<Text> {
  tab.texts(css(".log tbody td:first-child:not([colspan])"))
}

// What the newest entry says.
fn newest(tab: BrowserTab) -> List<Text> { tab.texts(css(".log tbody tr:first-child td"))[..9] }

fn wait_for_score(tab: BrowserTab) { expect becomes_true(2m, () => tab.is_visible("New batch")) }

fn drop_and_score(tab: BrowserTab) {
  tab.click("Drop the batch")
  wait_for_score(tab)
}

test "a batch is logged once, never changes, and is followed by the next number after a reload" {
  set_time_limit(8m)
  tab = open_roaster()
  tab.click("Medium")
  wait_for_score(tab)
  entry: List<Text> = [
    "1",
    "75",
    "Medium",
    "A good cup, with a few stragglers.",
    "0",
    "0:37",
    "0:54",
    "216 °C",
    "31%",
  ]
  expect newest(tab) == entry

  tab.click("Dark")
  tab.type("Heat", "300")
  wait(2s)
  expect numbers(tab) == ["1"] and newest(tab) == entry

  tab.reload()
  tab.set_gpu_drawing(false)
  expect numbers(tab) == ["1"] and newest(tab) == entry and tab.is_visible("Batch 2")
  wait_for_clock(tab, "0:01")
}

test "a batch that's all blown out has dashes for what never happened" {
  set_time_limit(8m)
  tab = open_with_setup(Setup { ..Setup.of(:fountain), blower: 100 })
  wait_for_score(tab)
  expect newest(tab)
    == ["1", "0", "Medium", "Grassy and sour. Too many beans stayed pale.", "0", "–", "–", "–", "–"]
}

test "neither the tour's batches nor one that's replaced is logged" {
  set_time_limit(4m)
  tab = open_roaster()
  drop_and_score(tab)
  tab.click("Dark")
  tab.click("New batch")
  tab.click("Drop the batch")
  tab.click("Bucket")
  wait(1s)
  expect numbers(tab).is_empty()

  drop_and_score(tab)
  expect numbers(tab) == ["3"]
}

fn change(tab: BrowserTab, what: Str) {
  match what {
    "wall" => drag(tab, [(4.0, 30.0), (4.0, 48.0)])
    "Blower" | "Heat" | "Valve" => tab.type(what, "{(tab.value(what).to_int() else 0) - 5}")
    else => tab.click(what)
  }
}

fn is_changed_by_hand(tab: BrowserTab) -> Bool { newest(tab)[3].ends_with("Changed by hand") }

test "an entry says it was changed by hand just for a change between the pour's end and the drop" {
  set_time_limit(10m)
  tab = open_roaster()
  changes = ["wall", "Blower", "Heat", "Valve", "Dark", "Add point", "Use profile"]
  for what in changes {
    tab.click(if what == "Valve" { "Jets" } else { "Draw" })
    wait_for_clock(tab, "0:01")
    change(tab, what)
    drop_and_score(tab)
    expect is_changed_by_hand(tab)
    tab.click("New batch")
  }

  // A change counts even if it's taken back before the next step.
  wait_for_clock(tab, "0:01")
  for button in ["Pause", "Light", "Dark"] { tab.click(button) }
  drop_and_score(tab)
  expect is_changed_by_hand(tab)

  tab.click("New batch")
  tab.click("Light")
  wait_for_clock(tab, "0:01")
  for button in ["Light", "Mirror", "Remove the point at 0:00", "Drop the batch"] {
    tab.click(button)
  }

  change(tab, "Heat")
  wait_for_score(tab)
  expect numbers(tab).size == 9 and not is_changed_by_hand(tab)
}

test "two tabs that finish a batch at the same moment each log it, and both entries last" {
  set_time_limit(4m)
  tabs = [open_roaster(), open_roaster()]
  for tab in tabs { tab.click("Pause") }
  tabs[0].click("Light")
  tabs[1].click("Dark")
  for tab in tabs { tab.click("Drop the batch") }
  for tab in tabs { wait_for_score(tab) }
  wait(1s)
  grades = tabs[0].texts(css(".log tbody td:nth-child(3)"))
  expect grades.sorted() == ["Dark", "Light"]
  for tab in tabs {
    expect tab.texts(css(".log tbody td:nth-child(3)")) == grades and tab.is_visible("Batch 1")
    tab.reload()
    tab.set_gpu_drawing(false)
    expect tab.texts(css(".log tbody td:nth-child(3)")) == grades and tab.is_visible("Batch 2")
  }
}

fn press_on_entry(tab: BrowserTab, number: Int, button: Str) {
  tab.click(css("[aria-label='Entry for batch {number}'] button", text: button))
}

test "one entry at a time is compared, on the present batch's axes, until it's switched off" {
  set_time_limit(4m)
  tab = open_with_setup(Setup.of(:fountain))
  wait_for_clock(tab, "0:04")
  wait(500ms)
  drop_and_score(tab)
  first = corners_of(tab, "polyline.middle")
  tab.click("New batch")
  wait_for_clock(tab, "0:02")
  drop_and_score(tab)

  press_on_entry(tab, 2, "Compare")
  expect corners_of(tab, "polyline.compared").size == 3
  press_on_entry(tab, 1, "Compare")
  expect corners_of(tab, "polyline.compared") == first and first.size == 5
  expect tab.count(css(".log [aria-pressed=true]")) == 1 and tab.is_visible("Violet: batch 1")

  press_on_entry(tab, 1, "Compare")
  expect tab.count(css(".compared")) == 0
}

test "the log keeps the latest twenty, and a comparison ends when its entry goes" {
  set_time_limit(10m)
  tab = open_with_setup(Setup.of(:fountain))
  drop_and_score(tab)
  press_on_entry(tab, 1, "Compare")
  for _ in 2..=21 {
    expect tab.count(css("polyline.compared")) == 1
    tab.click("New batch")
    drop_and_score(tab)
  }

  latest = List.filled_by(20, k => "{21 - k}")
  expect numbers(tab) == latest and tab.count(css(".compared")) == 0
  tab.reload()
  expect numbers(tab) == latest and tab.is_visible("Batch 22")
}
