import test_tabs { BrowserTab, becomes_true, css }
import ./looking { open_with_setup }

with test_tabs

fn scorched_figure(tab: BrowserTab) -> List<Text> { tab.texts(css(".figures > :last-child > *")) }

test "the readout counts the scorched beans until there's a new batch" {
  set_time_limit(8m)
  tab = open_with_setup(Setup { ..Setup.of(:twins), blower: 54, celsius: 300 })
  expect scorched_figure(tab) == ["Scorched", "0"]
  expect becomes_true(60s, () => scorched_figure(tab) != ["Scorched", "0"])
  expect tab.is_visible("Drop the batch")

  expect becomes_true(30s, () => tab.is_visible("New batch"))
  expect scorched_figure(tab) == ["Scorched", "291"]

  tab.click("New batch")
  expect scorched_figure(tab) == ["Scorched", "0"]
}
