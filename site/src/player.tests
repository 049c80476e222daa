import json
import test_tabs { BrowserTab, css, open_blank_tab, open_tab, role, wait }
import ./deeds { Deed, act }
import ./driving {
  drag, drop_and_score, kept_setup, listed_points, open_roaster, open_with_setup, reload, sliders,
  wait_for_clock, wait_for_score,
}
import ./looking { color_at, develop, is_steel }
import ./designs { Design }
import ./profile { profile_of }
import ./roaster { twins_by_slow_start }

with test_tabs

// ## The sliders and the profile

test "the profile moves both sliders on the second, at any pace and through a pause" {
  set_time_limit(8m)
  tab = open_with_setup(twins_by_slow_start(none))
  expect sliders(tab) == ["60%", "180 °C"]
  for (time, blower, heat, frame_rate) in [
    ("0:01", "59%", "180 °C", 60),
    ("0:30", "59%", "180 °C", 7),
    ("0:31", "58%", "180 °C", 50),
    ("1:07", "56%", "200 °C", 11),
    ("1:19", "54%", "235 °C", 11),
    ("1:20", "54%", "240 °C", 24),
    ("1:25", "54%", "240 °C", 11),
  ] {
    tab.set_frame_rate(frame_rate)
    tab.click("Fast forward")
    wait_for_clock(tab, time)
    tab.click("Pause")
    wait(2s)
    expect tab.texts(role(:timer)) == [time] and sliders(tab) == [blower, heat]
    expect "{tab.value("Blower")}%" == blower and "{tab.value("Heat")} °C" == heat
    tab.click("Pause")
  }
}

// From 60% and 180 °C, the blower falls by 1 and the heat rises by 5 in each second.
fn ramp() -> Setup {
  Setup { ..twins_by_slow_start(none), profile: profile_of([(0, 60, 180), (20, 40, 280)]) }
}

test "moving either slider takes over both, until the profile is resumed or a new batch comes" {
  set_time_limit(4m)
  tab = open_with_setup(ramp())
  wait_for_clock(tab, "0:02")
  expect not tab.is_visible("Resume profile")
  tab.type("Heat", "170")
  wait_for_clock(tab, "0:04")
  expect sliders(tab) == ["58%", "170 °C"] and tab.is_checked("Use profile")

  tab.click("Resume profile")
  expect sliders(tab) == ["56%", "200 °C"] and not tab.is_visible("Resume profile")
  tab.type("Blower", "30")
  wait_for_clock(tab, "0:05")
  expect sliders(tab) == ["30%", "200 °C"]

  drop_and_score(tab, within: 10s)
  tab.click("New batch")
  expect sliders(tab) == ["60%", "180 °C"]

  tab.type("Blower", "30")
  tab.reload()
  expect sliders(tab) == ["60%", "180 °C"] and tab.is_checked("Use profile")
}

test "switching the profile off leaves the sliders, and a ready-made chamber switches it off" {
  set_time_limit(4m)
  tab = open_with_setup(ramp())
  wait_for_clock(tab, "0:02")
  tab.click("Use profile")
  wait_for_clock(tab, "0:04")
  expect sliders(tab) == ["58%", "190 °C"] and not tab.is_visible("Resume profile")

  tab.click("Use profile")
  expect sliders(tab) == ["56%", "200 °C"]
  tab.click("Bucket")
  expect sliders(tab) == ["70%", "280 °C"] and not tab.is_checked("Use profile")
  tab.click("Use profile")
  expect sliders(tab) == ["60%", "180 °C"]
}

test "a running profile doesn't replace the setup that was changed in another tab" {
  set_time_limit(4m)
  tab = open_with_setup(ramp())
  other = json.encode(Setup.of(:wave))
  tab.store(:local, "setup", other)
  wait_for_clock(tab, "0:02")
  drop_and_score(tab, within: 10s)
  tab.click("New batch")
  expect tab.stored(:local, "setup") == other
}

test "a setup that was kept before there were profiles opens with the profile off" {
  tab = open_blank_tab()
  chamber = json.encode(Design.twins.chamber())
  tab.store(
    :local,
    "setup",
    "\{\"chamber\":{chamber},\"blower\":41,\"celsius\":305,\"goal\":\"dark\"}",
  )
  tab.visit("/")
  expect sliders(tab) == ["41%", "305 °C"] and not tab.is_checked("Use profile")
  tab.click("Use profile")
  expect sliders(tab) == ["80%", "270 °C"]
}

// ## What the browser keeps

fn build_in(tab: BrowserTab) {
  tab.click("Twins")
  drag(tab, [(4.0, 30.0), (4.0, 48.0)])
  for _ in 0..2 { tab.click("Add point") }
  tab.close()
}

fn expect_to_open_as_built(tab: BrowserTab) {
  tab.reload()
  develop(tab)
  expect sliders(tab) == ["57%", "265 °C"]
  expect listed_points(tab) == ["0:00 80% 270 °C", "0:30 80% 270 °C", "1:00 80% 270 °C"]
  expect is_steel(color_at(tab, 8.0, 27.0)) and is_steel(color_at(tab, 4.0, 40.0))
}

test "going back to the profile leaves the setup that was made in another tab" {
  set_time_limit(4m)
  tab = open_roaster()
  tab.click("Use profile")
  tab.type("Heat", "300")
  drop_and_score(tab)
  build_in(open_roaster())
  tab.click(each("New batch", "Resume profile"))
  expect sliders(tab) == ["80%", "270 °C"] and not tab.is_visible("Resume profile")
  expect_to_open_as_built(tab)
}

// A tab that's touring at 0:02, while another has built a setup.
fn open_beside_builder() -> BrowserTab {
  tab = open_roaster()
  build_in(open_roaster())
  wait_for_clock(tab, "0:02")
  tab
}

test "ending the tour with no change leaves the setup that was made in another tab" {
  set_time_limit(4m)
  tab = open_beside_builder()
  tab.click(each("Knock", "Medium"))

  // The tour's batches aren't logged.
  drop_and_score(tab)
  expect tab.is_visible("Roast again")
  expect_to_open_as_built(tab)
}

test "a small change in an old tab keeps all of that tab's setup" {
  set_time_limit(4m)
  tab = open_beside_builder()
  tab.type("Blower", "79")
  tab.reload()
  expect sliders(tab) == ["79%", "270 °C"] and listed_points(tab) == ["0:00 80% 270 °C"]
  expect kept_setup(tab) == Setup { ..Setup.of(:fountain), blower: 79 }
}

test "if nothing is kept yet, a knock keeps the tour's setup" {
  set_time_limit(8m)
  tab = open_roaster()
  wait_for_clock(tab, "0:02")
  tab.click("Knock")
  reload(tab)
  expect sliders(tab) == ["80%", "270 °C"] and kept_setup(tab) == Setup.of(:fountain)
  wait_for_score(tab)
  expect tab.texts(css(".log tbody td:nth-child(2)")) == ["75"]
}

test "a touring tab that slept through another's save still leaves that setup" {
  (tab, other) = (open_tab("/"), json.encode(Setup.of(:wave)))
  tab.store(:local, "setup", other, is_heard: false)
  tab.click("Medium")
  wait(100ms)
  expect tab.stored(:local, "setup") == other
}

type Start = touring | by_hand | in_charge | taken_over

// Opens Fountain afresh, with its sliders set in this way.
fn start_as(tab: BrowserTab, start: Start) {
  kept = match start {
    :touring => none
    :by_hand => some(Setup.of(:fountain))
    :in_charge | :taken_over => some(Setup { ..Setup.of(:fountain), steering: :in_charge })
  }

  tab.store(:local, "setup", kept.map(setup => json.encode(setup)))
  reload(tab)
  if start == :taken_over { tab.type("Heat", "300") }
}

// Whether the deed replaces a setup that another tab has just kept.
fn replaces(tab: BrowserTab, deed: fn()) -> Bool {
  other = json.encode(Setup { ..Setup.of(:wave), steering: :taken_over })
  tab.store(:local, "setup", other)
  deed()
  wait(100ms)
  tab.stored(:local, "setup") != other
}

test "whatever state a tab is in, nothing that isn't a change replaces the setup that's kept" {
  set_time_limit(10m)
  (start, has_gpu) = (each(Start.all), each(false, true))
  tab = if has_gpu { open_roaster() } else { open_tab("/") }
  deeds = Deed.all.filter(deed => not deed.is_change and deed.needs_gpu() == has_gpu)
  culprits = deeds.filter(deed => {
    start_as(tab, start)
    replaces(tab, () => act(tab, deed))
  })

  expect culprits == []
}

test "whatever state a tab is in, each change replaces the setup that's kept" {
  set_time_limit(8m)
  tab = open_tab("/")
  start_as(tab, each(Start.all))
  for deed in Deed.all.filter(deed => deed.is_change) { expect replaces(tab, () => act(tab, deed)) }
}

test "a button that brings back what's already there replaces no setup" {
  set_time_limit(8m)
  tab = open_roaster()
  start_as(tab, :in_charge)
  drop_and_score(tab)
  for button in ["Clear the walls", "Twins", "Roast again"] {
    expect replaces(tab, () => tab.click(button))
    expect not replaces(tab, () => tab.click(button))
  }

  // That entry had its profile in charge, so this does no more than "New batch" would.
  for is_resumed in [false, true] {
    tab.type("Heat", "300")
    if is_resumed { tab.click("Resume profile") }
    expect not replaces(tab, () => tab.click("Roast again"))
  }
}
