import test_tabs { becomes_true, css, open_tab, role, wait }
import ./driving { drag, figures, open_roaster, pixel_of, reload, skip_to_batch, sliders, smother }
import ./gesture { Tool }
import ./looking {
  color_at, count_along, develop, is_copper, is_enamel, is_raw_bean, is_steel, play_until,
}
import ./roaster { Setup }
import ./world { World }

with test_tabs

test "the sliders show their settings, and a design brings its own" {
  set_time_limit(4m)
  tab = open_roaster()
  tab.type("Blower", "35")
  tab.type("Heat", "320")
  expect sliders(tab) == ["35%", "320 °C"]

  tab.click("Twins")
  develop(tab)
  expect sliders(tab) == ["57%", "265 °C"]
  expect is_steel(color_at(tab, 8.0, 27.0)) and is_enamel(color_at(tab, 11.5, 25.0))
}

test "a browser with no GPU is told so" {
  expect open_tab("/").is_visible("This page needs WebGPU.")
}

test "the readout follows the batch, and its clock can be paused or hurried" {
  set_time_limit(4m)
  tab = open_roaster()
  expect figures(tab) == [
    "Beans at 20 °C", "Circulating 0%", "Lighter by 0%", "In chamber 0", "In chute 480",
    "On tray 0", "First crack –", "Scorched 0",
  ]
  expect tab.texts(role(:status)).has("Green beans are pouring in.")

  wait(6200ms)
  expect tab.texts(role(:timer)) == ["0:03"]
  expect tab.attribute(css("polyline.middle"), "points")?.starts_with("0.0,168.0 3.5,") == true
  expect figures(tab)[3..]
    == ["In chamber 480", "In chute 0", "On tray 0", "First crack –", "Scorched 0"]

  tab.click("Pause")
  wait(3s)
  expect tab.texts(role(:timer)) == ["0:03"]

  tab.click("Pause")
  tab.click("Fast forward")
  tab.set_frame_rate(30)
  wait(1s)
  expect tab.texts(role(:timer)) == ["0:06"]
}

test "a wall appears under the pointer, and can be erased and brought back" {
  set_time_limit(4m)
  tab = open_roaster()
  tab.click("Mirror")
  drag(tab, [(4.0, 30.0), (4.0, 48.0), (12.0, 48.0)])
  develop(tab)
  expect is_steel(color_at(tab, 4.0, 40.0)) and is_steel(color_at(tab, 57.0, 40.0))

  tab.click("Erase")
  drag(tab, [(4.0, 36.0), (4.0, 44.0)])
  develop(tab)
  expect is_enamel(color_at(tab, 4.0, 40.0)) and is_steel(color_at(tab, 4.0, 32.0))

  tab.click("Undo")
  develop(tab)
  expect is_steel(color_at(tab, 4.0, 40.0))
}

test "a jet can be added, set and removed" {
  set_time_limit(4m)
  tab = open_roaster()
  tab.click("Jets")
  drag(tab, [(8.0, 30.0), (6.5, 46.0)])
  tab.type("Aim", "-20")
  develop(tab)
  expect is_copper(color_at(tab, 6.5, 46.9))
  expect tab.texts(css(".jet output")) == ["60%", "-20°"]

  tab.click("Remove jet")
  develop(tab)
  expect is_enamel(color_at(tab, 6.5, 46.9))
  expect tab.texts(css(".jet output")) == ["100%", "0°"]
}

test "undoing in the middle of a drag lets go of the jet" {
  set_time_limit(4m)
  tab = open_roaster()
  tab.click("Jets")
  tab.point_at(css("canvas"), 100.0, 300.0)
  tab.pointer_down()
  expect tab.count(css(".handle")) == 2

  tab.press("ctrl+z")
  tab.point_at(css("canvas"), 120.0, 320.0)
  tab.pointer_up()
  expect tab.count(css(".handle")) == 1
}

test "left alone, the page moves on to the next chamber, but not once the player has taken over" {
  set_time_limit(4m)
  tab = open_roaster()
  skip_to_batch(tab, 2)
  expect tab.value("Blower") == "57"

  tab.type("Heat", "300")
  tab.click("Drop the batch")
  wait(20s)
  expect tab.is_visible("Batch 2") and tab.is_visible("New batch")
}

test "the tour gives up on a roast after 80 seconds, and starts again from the first chamber" {
  set_time_limit(15m)
  tab = open_roaster()
  for number in 2..=6 { skip_to_batch(tab, number) }

  // This is Bucket, whose middle bean never gets to a medium roast.
  expect tab.value("Blower") == "70"
  wait(82s)
  expect tab.texts(role(:timer)) == ["1:19"] and tab.is_visible("Drop the batch")

  wait(2s)
  expect tab.texts(role(:timer)) == ["1:20"]
  expect tab.is_visible("The batch is on its way to the tray.")
  expect becomes_true(20s, () => tab.is_visible("Batch 7"))
  expect tab.value("Blower") == "80"
}

test "a player's own roast isn't cut short" {
  set_time_limit(8m)
  tab = open_roaster()
  tab.click("Bucket")
  wait(86s)
  expect tab.texts(role(:timer)) == ["1:23"] and tab.is_visible("Drop the batch")
}

test "the tray's labels and the score are those of the whole batch, and the best score is kept" {
  set_time_limit(4m)
  tab = open_roaster()
  setup = Setup { ..smother(tab), goal: :dark }
  tab.click("Dark")
  var twin = World.new(1)
  play_until(tab, edit twin, setup, world => world.steps >= 30 * 60)
  twin.drop_batch()
  tab.click("Drop the batch")
  play_until(tab, edit twin, setup, world => world.steps >= 38 * 60)

  colors = twin.roaster.batch.beans.map(one => one.color)
  bounds = [0, 300_000, 450_000, 650_000, 880_000, 1_000_001]
  counts = List.filled_by(5, k => colors.count(color => bounds[k] <= color < bounds[k + 1]))
  labels = tab.texts(css(".stage text"))
  expect labels.map(label => label.words().list().last()?.to_int() else 0) == counts
  expect labels[0].starts_with("Pale ") and labels[4].starts_with("Burnt ")

  // The first label is under the middle of the pale beans.
  pale = twin.roaster.batch.tray()[..counts[0]].map(id => F64(twin.figures[id].at.x))
  label_x = tab.attribute(css(".stage text:first-of-type"), "x")?.to_float() else 0.0
  expect (label_x - pale.sorted()[pale.size / 2]).abs() < 1.5

  score = colors.sum(color => max(450_000 - (color - 765_000).abs(), 0)) / 4500 / 480
  expect score > 0
  expect tab.texts(css(".score")) == ["{score}"]
  expect tab.is_visible("Out of 100 as a dark roast. Best so far: {score}")

  tab.click("New batch")
  tab.click("Drop the batch")
  wait(8s)
  expect tab.texts(css(".score")) == ["0"]
  expect tab.is_visible("Out of 100 as a dark roast. Best so far: {score}")
}

test "a roast outlasts the loss of the GPU" {
  set_time_limit(4m)
  tab = open_roaster()
  wait(4s)
  tab.lose_gpu(missing_for: 1s)
  wait(2500ms)
  develop(tab)
  expect count_along(tab, (26.0, 38.0), (35.0, 38.0), is_raw_bean) >= 4
  expect figures(tab)[3..]
    == ["In chamber 480", "In chute 0", "On tray 0", "First crack –", "Scorched 0"]
}

test "a second finger doesn't disturb the wall that the first is drawing" {
  set_time_limit(4m)
  tab = open_roaster(has_touch_screen: true)
  (start, end, other) =
    (pixel_of(tab, 4.0, 30.0), pixel_of(tab, 4.0, 48.0), pixel_of(tab, 56.0, 40.0))
  tab.finger_down(css("canvas"), start.0, start.1)
  tab.finger_down(css("canvas"), other.0, other.1, finger: 2)
  tab.finger_move(css("canvas"), other.0, other.1 + 20.0, finger: 2)
  tab.finger_up(finger: 2)
  tab.finger_move(css("canvas"), end.0, end.1)
  tab.finger_up()
  develop(tab)
  expect is_steel(color_at(tab, 4.0, 44.0)) and is_enamel(color_at(tab, 56.0, 41.0))
}

test "a double click on the main button counts as one press" {
  set_time_limit(4m)
  tab = open_roaster()
  wait(3s)
  tab.double_click(css("button.primary"))
  wait(6s)
  expect tab.is_visible("Batch 1") and tab.count(css(".score")) == 1

  tab.double_click(css("button.primary"))
  expect tab.is_visible("Batch 2") and tab.is_visible("Green beans are pouring in.")
}

test "a press that comes while the batch is falling leaves it to be scored" {
  tab = open_tab("/")
  tab.click("Drop the batch")
  expect tab.attribute("Dropping…", "aria-disabled") == "true"
  tab.press_in("Dropping…", "enter")
  expect tab.is_visible("Batch 1") and tab.is_focused("Dropping…")
}

test "a jet's settings still show when the tour moves on to a chamber with fewer jets" {
  set_time_limit(4m)
  tab = open_roaster()
  skip_to_batch(tab, 2)
  tab.click("Jets")
  tab.click("Next jet")
  expect tab.texts(css(".jet output")) == ["100%", "-4°"]

  skip_to_batch(tab, 3)
  expect tab.texts(css(".jet output")) == ["100%", "0°"]
}

test "the tour goes on after keys and buttons that change nothing in the roaster" {
  set_time_limit(4m)
  tab = open_roaster()
  for key in ["ctrl+z", "ctrl+shift+z", "p", "p", "f", "f"] { tab.press(key) }
  for tool in Tool.all {
    tab.click(tool.title)
    tab.hover(css("canvas"))
  }

  for button in ["Mirror", "Sound"] { tab.click(button) }
  skip_to_batch(tab, 2)
}

test "the tour waits for just as long as a bean is being followed" {
  set_time_limit(4m)
  is_picked_on_tray = each(false, true)
  tab = open_roaster()
  wait(3s)
  tab.click("Follow")
  if not is_picked_on_tray { drag(tab, [(30.0, 45.0)]) }
  tab.click("Drop the batch")
  wait(7s)
  if is_picked_on_tray { drag(tab, [(30.0, 66.0)]) }
  wait(11s)
  expect tab.is_visible("Batch 1") and tab.count(css("p.followed")) == 1

  drag(tab, [(3.0, 10.0)])
  expect becomes_true(11s, () => tab.is_visible("Batch 2"))
}

test "a key that's held down switches only once" {
  (key, switch) = each(("p", "Pause"), ("f", "Fast forward"))
  tab = open_tab("/")
  for state in ["true", "false"] {
    tab.key_down(key)
    for _ in 0..3 {
      tab.key_repeat(key)
      expect tab.attribute(switch, "aria-pressed") == state
    }

    tab.key_up(key)
  }
}

test "a knob that reaches past the window's frame can still be turned" {
  set_time_limit(4m)
  tab = open_roaster()
  tab.click("Jets")
  drag(tab, [(10.5, 8.0)])
  tab.type("Valve", "100")
  drag(tab, [(10.5, -4.0), (17.5, 0.0)])
  expect tab.value("Aim") == "45"
}

test "a wall that the player drew is still there after a reload, and no tour replaces it" {
  set_time_limit(4m)
  tab = open_roaster()
  drag(tab, [(4.0, 30.0), (4.0, 48.0)])
  reload(tab)
  tab.click("Drop the batch")
  wait(18s)
  develop(tab)
  expect is_steel(color_at(tab, 4.0, 40.0)) and tab.is_visible("Batch 1")
}
