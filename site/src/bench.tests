import json
import random
import test_tabs { BrowserTab, becomes_true, css, open_tab, role }
import ./cupping { Cupping }
import ./deeds { act }
import ./driving {
  drag, drop_and_score, kept_setup, listed_points, open_roaster, open_with_setup, press_on_entry,
  sliders, wait_for_clock,
}
import ./profile { Profile, slow_start }
import ./record { Recipe, Record }

with test_tabs

// A test that needs no picture and no roast does without a GPU.
fn open_twins() -> BrowserTab {
  tab = open_tab("/")
  tab.click("Twins")
  tab.click("Jets")
  tab
}

test "undo takes back the last jet's setting, and leaves the other jet's" {
  tab = open_twins()
  tab.type("Valve", "30")
  tab.click("Next jet")
  tab.type("Valve", "50")
  tab.type("Valve", "40")
  tab.click("Undo")
  expect tab.value("Valve") == "30"
}

test "a slider's run of moves is one step, and another slider's move ends the run" {
  tab = open_tab("/")
  tab.click("Jets")
  for (slider, value) in [("Valve", "90"), ("Valve", "80"), ("Aim", "10"), ("Valve", "70")] {
    tab.type(slider, value)
  }

  for (valve, aim) in [("80%", "10°"), ("80%", "0°"), ("100%", "0°")] {
    tab.click("Undo")
    expect tab.texts(css(".jet output")) == [valve, aim]
  }

  expect tab.is_disabled("Undo")
}

test "undoing in the middle of a drag lets go of the jet" {
  set_time_limit(4m)
  tab = open_roaster()
  tab.click("Jets")
  tab.point_at(css("canvas"), 100.0, 300.0)
  tab.pointer_down()
  expect tab.count(css(".handle")) == 2

  tab.press("ctrl+z")
  tab.point_at(css("canvas"), 120.0, 320.0)
  tab.pointer_up()
  expect tab.count(css(".handle")) == 1
}

type Edit = valve(chamber.Percent) | aim(chamber.Aim) | next_jet | remove_jet | design(Design)
type Edits = List<Edit> where it.size <= 10

// Where each jet's knob is, which shows its place, its aim and its valve.
fn knobs(tab: BrowserTab) -> List<List<Text?>> {
  List.filled_by(tab.count(css(".handle")), k => {
    knob = css(".handle:nth-of-type({k + 1}) circle")
    [tab.attribute(knob, "cx"), tab.attribute(knob, "cy")]
  })
}

// Returns the slider that it used, if any, and the jet that it was for.
fn make(tab: BrowserTab, change: Edit) -> (Text, Int)? {
  jets = tab.count(css(".handle"))
  chosen = jets - tab.count(css(".chosen ~ .handle"))
  match change {
    :valve(percent) if jets > 0 => {
      tab.type("Valve", "{percent}")
      return ("Valve", chosen)
    }
    :aim(degrees) if jets > 0 => {
      tab.type("Aim", "{degrees}")
      return ("Aim", chosen)
    }
    :next_jet if jets > 1 => tab.click("Next jet")
    :remove_jet if jets > 0 => tab.click("Remove jet")
    :design(design) if design is :twins | :triplets => tab.click(design.title)
    else => {}
  }

  none
}

test "each undo takes back one change, or one slider's run of them, and redo restores it" (
  edits: Edits,
) {
  set_time_limit(15m)
  tab = open_twins()
  var earlier = List<List<List<Text?>>>(), last_slider: (Text, Int)? = none
  for change in edits {
    before = knobs(tab)
    slider = make(tab, change)
    if knobs(tab) != before {
      if slider is none or slider != last_slider { earlier.push(before) }
      last_slider = slider
    } else if change is :design(:twins | :triplets) {
      last_slider = none
    }
  }

  latest = knobs(tab)
  for before in reverse earlier {
    tab.click("Undo")
    expect knobs(tab) == before
  }

  // All that's left is the change from Fountain to Twins.
  tab.click("Undo")
  expect knobs(tab).size == 1 and tab.is_disabled("Undo")

  for version in earlier + [latest] {
    tab.click("Redo")
    expect knobs(tab) == version
  }
}

test "a change that's undone by mistake can be brought back" {
  tab = open_twins()
  tab.type("Valve", "30")
  tab.press("ctrl+z")
  tab.press("ctrl+shift+z")
  expect tab.value("Valve") == "30" and tab.is_disabled("Redo")
}

test "a reload brings back all that the player has set" (
  edits: Edits,
  blower: chamber.Percent,
  is_by_hand: Bool,
) {
  set_time_limit(15m)
  tab = open_twins()
  tab.type("Blower", "{blower}")
  tab.type("Heat", "300")
  goal = if is_by_hand { "By hand" } else { "Dark" }
  tab.click(goal)
  for change in edits { _ = make(tab, change) }
  before = (knobs(tab), sliders(tab))

  tab.reload()
  tab.click("Jets")
  expect (knobs(tab), sliders(tab)) == before
  expect tab.attribute(goal, "aria-pressed") == "true"
}

fn expect_setup(tab: BrowserTab, design: Design, points: Int) {
  expect kept_setup(tab).chamber == design.chamber() and listed_points(tab).size == points
}

test "undoing Roast again brings back the profile, and redoing it what that replaced" {
  set_time_limit(4m)
  tab = open_roaster()
  tab.click("Medium")
  drop_and_score(tab)
  tab.click("Twins")
  for _ in 0..4 { tab.click("Add point") }
  five = listed_points(tab)
  tab.click("Roast again")
  expect_setup(tab, :fountain, 1)

  wait_for_clock(tab, "0:01")
  tab.click("Undo")
  expect_setup(tab, :twins, 5)
  expect tab.is_visible("Batch 3") and tab.texts(role(:timer)) == ["0:01"]
  expect sliders(tab) == ["80%", "270 °C"]

  for (button, design, points) in [
    ("Redo", Design.fountain, 1),
    ("Add point", :fountain, 2),
    ("Undo", :twins, 5),
    ("Redo", :fountain, 2),
    ("Undo", :twins, 5),
  ] {
    tab.click(button)
    expect_setup(tab, design, points)
  }

  tab.reload()
  expect_setup(tab, :twins, 5)
  expect listed_points(tab) == five
}

test "a Roast again that changes only the profile is a step, and no other step touches the profile" {
  set_time_limit(4m)
  tab = open_roaster()
  tab.click("Twins")
  drop_and_score(tab)
  for _ in 0..4 { tab.click("Add point") }
  tab.click("Roast again")
  expect_setup(tab, :twins, 1)
  tab.click("Undo")
  expect_setup(tab, :twins, 5)

  drag(tab, [(4.0, 30.0), (4.0, 48.0)])
  expect kept_setup(tab).chamber != Design.twins.chamber()
  tab.click("Add point")
  tab.click("Undo")
  expect_setup(tab, :twins, 6)
}

// The setups of the log's entries. Two share a chamber, and two a profile.
const logged: List<Setup> = [
  Setup.of(:fountain),
  Setup { ..Setup.of(:fountain), profile: slow_start(), steering: :in_charge },
  Setup { ..Setup.of(:twins), goal: :dark },
]

fn open_with_log() -> BrowserTab {
  tab = open_tab("/")
  tab.click("Medium")
  for k, setup in logged {
    entry = Record {
      stamp: k,
      number: u32(k + 1),
      cupping: Cupping { score: 0, grade: :medium, verdict: :grassy },
      scorched: 0,
      first_crack: none,
      drop: none,
      curve: [],
      recipe: Recipe { setup },
    }

    tab.store_file("log/{k}", json.encode(entry).bytes)
  }

  expect becomes_true(5s, () => tab.count(css(".log [role=group]")) == logged.size)
  tab
}

// The model's step of Undo. Only a "Roast again" has a profile to bring back.
data Step { before: Chamber, profile_before: Profile? }
data Undone { step: Step, replaced: Setup }

type Move = again(Int) | design(Design) | click(Text) | undo | redo

fn draw_move(edit dice: random.Rng) -> Move {
  match dice.below(12) {
    0..=1 => :again(dice.below(logged.size))
    2 => :design(Design.all[dice.below(2)])
    3 => :click(["Use profile", "Light"][dice.below(2)])
    4..=5 => :click("Add point")
    6..=8 => :undo
    else => :redo
  }
}

test "among any other edits, Undo and Redo bring back just what their step replaced" {
  set_time_limit(8m)
  tab = open_with_log()
  var dice = random.new(each(0..20)), steps = List<Step>(), undone = List<Undone>()
  for _ in 0..45 {
    (before, batch) = (kept_setup(tab), tab.texts(css("[aria-label=Roast] h2")))
    var expected = copy before, step: Step? = none
    move = draw_move(edit dice)
    match move {
      :again(k) => {
        press_on_entry(tab, k + 1, "Roast again")
        if (logged[k].chamber, logged[k].profile) != (before.chamber, before.profile) {
          step = Step { before: before.chamber, profile_before: before.profile }
        }
      }
      :design(design) => {
        tab.click(design.title)
        if design.chamber() != before.chamber {
          step = Step { before: before.chamber, profile_before: none }
        }
      }
      :click(button) => tab.click(button)
      :undo => {
        tab.press("ctrl+z")
        if steps.pop() is some(last) {
          expected.chamber = last.before
          expected.profile = last.profile_before else before.profile
          undone.push(Undone { step: last, replaced: before })
        }
      }
      :redo => {
        tab.press("ctrl+shift+z")
        if undone.pop() is some(last) {
          expected.chamber = last.replaced.chamber
          if last.step.profile_before is not none { expected.profile = last.replaced.profile }
          steps.push(last.step)
        }
      }
    }

    if step is some(made) {
      steps.push(made)
      undone.clear()
    }

    if move is :undo | :redo {
      expect kept_setup(tab).profile == expected.profile and kept_setup(tab) == expected
      expect tab.texts(css("[aria-label=Roast] h2")) == batch
      setting = expected.setting_at(0)
      expect sliders(tab) == ["{setting.blower}%", "{setting.celsius} °C"]
    }

    expect tab.is_disabled("Undo") == steps.is_empty()
    expect tab.is_disabled("Redo") == undone.is_empty()
  }
}

test "a press that builds nothing is a step and a change by hand, but isn't saved" {
  set_time_limit(4m)
  tab = open_with_setup(Setup.of(:fountain))
  wait_for_clock(tab, "0:01")
  act(tab, :draw_where_nothing_is_built)
  expect not tab.is_disabled("Undo") and kept_setup(tab) == Setup.of(:fountain)
  drop_and_score(tab)
  expect tab.is_visible("Changed by hand")

  // This changes no wall's outline, so the press is still the only step.
  tab.click("Roast again")
  tab.click("Undo")
  expect tab.is_disabled("Undo")
}
