import test_tabs { becomes_true, css, open_tab, role, wait }
import ./driving { drag, drop_and_score, kept_setup, open_roaster, reload, skip_to_batch, sliders }
import ./gesture { Tool }
import ./looking { color_at, develop, is_steel }
import ./setup { Setup }

with test_tabs

test "left alone, the page moves on to the next chamber, but not once the player has taken over" {
  set_time_limit(4m)
  tab = open_roaster()
  skip_to_batch(tab, 2)
  expect tab.value("Blower") == "57"

  tab.type("Heat", "300")
  tab.click("Drop the batch")
  wait(20s)
  expect tab.is_visible("Batch 2") and tab.is_visible("New batch")
}

test "the tour gives up on a roast after 80 seconds, and starts again from the first chamber" {
  set_time_limit(15m)
  tab = open_roaster()
  for number in 2..=6 { skip_to_batch(tab, number) }

  // This is Bucket, whose middle bean never gets to a medium roast.
  expect tab.value("Blower") == "70"
  wait(82s)
  expect tab.texts(role(:timer)) == ["1:19"] and tab.is_visible("Drop the batch")

  wait(2s)
  expect tab.texts(role(:timer)) == ["1:20"]
  expect tab.is_visible("The batch is on its way to the tray.")
  expect becomes_true(20s, () => tab.is_visible("Batch 7"))
  expect tab.value("Blower") == "80"
}

test "a player's own roast isn't cut short" {
  set_time_limit(8m)
  tab = open_roaster()
  tab.click("Bucket")
  wait(86s)
  expect tab.texts(role(:timer)) == ["1:23"] and tab.is_visible("Drop the batch")
}

test "the tour goes on after keys and buttons that change nothing in the roaster" {
  set_time_limit(4m)
  tab = open_roaster()
  for key in ["ctrl+z", "ctrl+shift+z", "p", "p", "f", "f"] { tab.press(key) }
  for tool in Tool.all {
    tab.click(tool.title)
    tab.hover(css("canvas"))
  }

  for button in ["Mirror", "Sound"] { tab.click(button) }
  skip_to_batch(tab, 2)
}

test "the tour waits for just as long as a bean is being followed" {
  set_time_limit(4m)
  is_picked_on_tray = each(false, true)
  tab = open_roaster()
  wait(3s)
  tab.click("Follow")
  if not is_picked_on_tray { drag(tab, [(30.0, 45.0)]) }
  tab.click("Drop the batch")
  wait(7s)
  if is_picked_on_tray { drag(tab, [(30.0, 66.0)]) }
  wait(11s)
  expect tab.is_visible("Batch 1") and tab.count(css("p.followed")) == 1

  drag(tab, [(3.0, 10.0)])
  expect becomes_true(11s, () => tab.is_visible("Batch 2"))
}

test "a pause holds the tour, and its ten seconds at the tray then start again" {
  set_time_limit(4m)
  tab = open_roaster()
  drop_and_score(tab)
  tab.click("Pause")
  wait(30s)
  expect tab.is_visible("Batch 1")

  tab.click("Pause")
  wait(9s)
  expect tab.is_visible("Batch 1")
  wait(2s)
  expect tab.is_visible("Batch 2") and sliders(tab) == ["57%", "265 °C"]
}

test "a jet's settings still show when the tour moves on to a chamber with fewer jets" {
  set_time_limit(4m)
  tab = open_roaster()
  skip_to_batch(tab, 2)
  tab.click("Jets")
  tab.click("Next jet")
  expect tab.texts(css(".jet output")) == ["100%", "-4°"]

  skip_to_batch(tab, 3)
  expect tab.texts(css(".jet output")) == ["100%", "0°"]
}

test "a wall that the player drew is still there after a reload, and no tour replaces it" {
  set_time_limit(4m)
  tab = open_roaster()
  drag(tab, [(4.0, 30.0), (4.0, 48.0)])
  reload(tab)
  tab.click("Drop the batch")
  wait(18s)
  develop(tab)
  expect is_steel(color_at(tab, 4.0, 40.0)) and tab.is_visible("Batch 1")
}

test "using the profile ends the tour" {
  tab = open_tab("/")
  expect tab.stored(:local, "setup") is none
  tab.click("Use profile")
  tab.reload()
  expect tab.is_checked("Use profile")
}

test "a kept setup that can't be read counts as none, and stays until the tour ends" {
  set_time_limit(4m)
  tab = open_roaster()
  tab.store(:local, "setup", "nonsense")
  reload(tab)
  expect sliders(tab) == ["80%", "270 °C"]

  skip_to_batch(tab, 2)
  expect sliders(tab) == ["57%", "265 °C"] and tab.stored(:local, "setup") == "nonsense"
  expect tab.is_visible("No batches yet. The tour's aren't logged.")

  tab.click("Medium")
  reload(tab)
  expect sliders(tab) == ["57%", "265 °C"] and kept_setup(tab) == Setup.of(:twins)
}
