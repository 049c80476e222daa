import test_tabs { BrowserTab, becomes_true, css, wait }
import ./looking { drag, open_roaster, open_with_setup }

with test_tabs

fn scorched_figure(tab: BrowserTab) -> List<Text> { tab.texts(css(".figures > :last-child > *")) }

test "a scorched batch is called so, and its scorched beans are counted until there's a new one" {
  set_time_limit(8m)
  tab = open_with_setup(Setup { ..Setup.of(:twins), blower: 54, celsius: 300 })
  expect scorched_figure(tab) == ["Scorched", "0"]
  expect becomes_true(60s, () => scorched_figure(tab) != ["Scorched", "0"])
  expect tab.is_visible("Drop the batch")

  expect becomes_true(30s, () => tab.is_visible("New batch"))
  expect scorched_figure(tab) == ["Scorched", "291"]
  expect tab.texts(css(".advice > *"))[..2] == ["74", "Scorched. Too many beans got too hot."]

  tab.click("New batch")
  expect scorched_figure(tab) == ["Scorched", "0"]
}

test "the opening roast is a good cup, with no bean scorched and each grade labelled" {
  set_time_limit(8m)
  tab = open_roaster()
  expect becomes_true(80s, () => tab.is_visible("New batch"))
  expect tab.texts(css(".advice > *"))[..2] == ["75", "A good cup, with a few stragglers."]
  expect scorched_figure(tab) == ["Scorched", "0"]
  expect tab.texts(css(".figures > :nth-last-child(2) > *")) == ["First crack", "0:37"]

  for width in [1280, 390] {
    tab.resize(width, 800)
    expect tab.texts(css(".stage text"))
      == ["Pale 12", "Light 93", "Medium 245", "Dark 126", "Burnt 4"]
    (stage, boxes) = (tab.bounding_box(css(".stage")), tab.bounding_boxes(css(".stage text")))
    expect boxes[0].x >= stage.x and boxes[4].x + boxes[4].width <= stage.x + stage.width
    for k in 1..5 { expect boxes[k - 1].x + boxes[k - 1].width < boxes[k].x }
  }
}

test "a lid is pointed out for as long as it's on, even in a pause" {
  set_time_limit(4m)
  (tab, warning) = (open_roaster(), "A jet is sealed in. Give its air a way out.")
  wait(8s)
  tab.click("Line")
  drag(tab, [(13.0, 11.0), (48.0, 11.0)])
  wait(1s)
  expect tab.texts(css(".advice.urgent")) == [warning]

  tab.click("Pause")
  tab.click("Undo")
  expect not tab.is_visible(warning)
}
