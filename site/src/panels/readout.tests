import test_tabs { becomes_true, css, role, wait }
import ../driving {
  drag, figure, figures, open_roaster, open_with_setup, smother, wait_for_clock, wait_for_score,
}
import ../looking { play_until }
import ../setup { Setup }
import ../world { World }

with test_tabs

test "the readout follows the batch, and its clock can be paused or hurried" {
  set_time_limit(4m)
  tab = open_roaster()
  expect figures(tab) == [
    "Beans at 20 °C", "Circulating 0%", "Lighter by 0%", "In chamber 0", "In chute 480",
    "On tray 0", "First crack –", "Scorched 0",
  ]
  expect tab.texts(role(:status)).has("Green beans are pouring in.")

  wait(6200ms)
  expect tab.texts(role(:timer)) == ["0:03"]
  expect tab.attribute(css("polyline.middle"), "points")?.starts_with("0.0,168.0 3.5,") == true
  expect figures(tab)[3..]
    == ["In chamber 480", "In chute 0", "On tray 0", "First crack –", "Scorched 0"]

  tab.click("Pause")
  wait(3s)
  expect tab.texts(role(:timer)) == ["0:03"]

  tab.click("Pause")
  tab.click("Fast forward")
  tab.set_frame_rate(30)
  wait(1s)
  expect tab.texts(role(:timer)) == ["0:06"]
}

test "the opening roast is a good cup, with no bean scorched and each grade labelled" {
  set_time_limit(8m)
  tab = open_roaster()
  wait_for_score(tab, within: 80s)
  expect tab.texts(css(".advice > *"))[..2] == ["75", "A good cup, with a few stragglers."]
  expect figure(tab, "Scorched") == "0"
  expect figure(tab, "First crack") == "0:37"

  for (width, height) in [(1280, 800), (390, 800), (390, 664), (390, 560)] {
    tab.resize(width, height)
    wait(140ms)
    expect tab.texts(css(".stage text"))
      == ["Pale 12", "Light 93", "Medium 245", "Dark 126", "Burnt 4"]
    (stage, boxes) = (tab.bounding_box(css(".stage")), tab.bounding_boxes(css(".stage text")))
    expect boxes[0].x >= stage.x and boxes[4].x + boxes[4].width <= stage.x + stage.width
    for k in 1..5 { expect boxes[k - 1].x + boxes[k - 1].width < boxes[k].x }

    font_size = tab.attribute(css(".stage text:first-of-type"), "font-size")?.to_float() else 0.0
    expect font_size * min(stage.width / 73.0, stage.height / 82.0) >= 11.0
    advice = tab.bounding_box(css(".advice"))
    expect boxes.all(box => box.height >= 11.0 and not box.overlaps(advice))
  }

  expect tab.is_visible("No batches yet. The tour's aren't logged.")
}

test "a scorched batch is called so, and its scorched beans are counted until there's a new one" {
  set_time_limit(8m)
  tab = open_with_setup(Setup { ..Setup.of(:twins), blower: 54, celsius: 300 })
  expect figure(tab, "Scorched") == "0"
  expect becomes_true(60s, () => figure(tab, "Scorched") != "0")
  expect tab.is_visible("Drop the batch")

  wait_for_score(tab, within: 30s)
  expect figure(tab, "Scorched") == "291"
  expect tab.texts(css(".advice > *"))[..2] == ["74", "Scorched. Too many beans got too hot."]

  tab.click("New batch")
  expect figure(tab, "Scorched") == "0"
}

test "the tray's labels and the score are those of the whole batch, and the best score is kept" {
  set_time_limit(4m)
  tab = open_roaster()
  setup = Setup { ..smother(tab), goal: :dark }
  tab.click("Dark")
  var twin = World.new(1)
  play_until(tab, edit twin, setup, world => world.steps >= 30 * 60)
  twin.drop_batch()
  tab.click("Drop the batch")
  play_until(tab, edit twin, setup, world => world.steps >= 38 * 60)

  colors = twin.roaster.batch.beans.map(one => one.color)
  bounds = [0, 300_000, 450_000, 650_000, 880_000, 1_000_001]
  counts = List.filled_by(5, k => colors.count(color => bounds[k] <= color < bounds[k + 1]))
  labels = tab.texts(css(".stage text"))
  expect labels.map(label => label.words().list().last()?.to_int() else 0) == counts
  expect labels[0].starts_with("Pale ") and labels[4].starts_with("Burnt ")

  // The first label is under the middle of the pale beans.
  pale = twin.roaster.batch.tray()[..counts[0]].map(id => F64(twin.figures[id].at.x))
  label_x = tab.attribute(css(".stage text:first-of-type"), "x")?.to_float() else 0.0
  expect (label_x - pale.sorted()[pale.size / 2]).abs() < 1.5

  score = colors.sum(color => max(450_000 - (color - 765_000).abs(), 0)) / 4500 / 480
  expect score > 0
  expect tab.texts(css(".score")) == ["{score}"]
  expect tab.is_visible("Out of 100 as a dark roast. Best so far: {score}")

  tab.click("New batch")
  tab.click("Drop the batch")
  wait(8s)
  expect tab.texts(css(".score")) == ["0"]
  expect tab.is_visible("Out of 100 as a dark roast. Best so far: {score}")
}

test "a lid is pointed out for as long as it's on, even in a pause" {
  set_time_limit(4m)
  (tab, warning) = (open_roaster(), "A jet is sealed in. Give its air a way out.")
  wait(8s)
  tab.click("Line")
  drag(tab, [(13.0, 11.0), (48.0, 11.0)])
  wait(1s)
  expect tab.texts(css(".advice.urgent")) == [warning]

  tab.click("Pause")
  tab.click("Undo")
  expect not tab.is_visible(warning)
}

test "beside an empty chamber, the advice is that the batch is on its way to the tray" {
  set_time_limit(8m)
  tab = open_roaster()
  tab.type("Blower", "100")
  wait_for_clock(tab, "0:20")
  expect tab.texts(css(".advice.urgent")) == ["Beans are blowing out. Ease off the blower."]
  expect becomes_true(20s, () => figure(tab, "In chamber") == "0")
  expect tab.texts(role(:timer)) == ["0:32"]
  while not tab.is_visible("New batch") {
    expect tab.texts(css(".advice:not(.urgent)")) == ["The batch is on its way to the tray."]
    wait(250ms)
  }

  expect tab.texts(css(".score")) == ["0"]
}
