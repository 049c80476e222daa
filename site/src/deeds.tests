// The things that a player can do, for tests that try each of them.
import test_tabs { BrowserTab }
import ./driving { drag, drop_and_score, enter, wait_for_clock }

// Each thing that a player can do to Fountain, and whether it changes a wall, a jet, a setting or
// the profile. Those that do are done in this order, so that each has something to change.
pub table Deed                | is_change: Bool {
  open_the_page               | false
  resume_profile              | false
  knock                       | false
  finish_and_start_a_batch    | false
  press_the_chosen_goal       | false
  draw_where_nothing_is_built | false
  erase_where_no_wall_is      | false
  press_a_jet                 | false
  retype_a_point              | false
  make_a_refused_edit         | false
  undo_and_redo_nothing       | false
  look_around                 | false
  move_the_blower             | true
  move_the_heat               | true
  switch_the_profile          | true
  choose_a_goal               | true
  add_a_point                 | true
  change_a_point              | true
  remove_a_point              | true
  draw_a_wall                 | true
  shave_a_wall                | true
  move_a_jet                  | true
  turn_a_valve                | true
  undo                        | true
  redo                        | true
  clear_the_walls             | true
  choose_a_chamber            | true
}

// A page with no GPU is far quicker to test, but its roast stands still.
pub fn Deed.needs_gpu(self) -> Bool { self is :knock | :finish_and_start_a_batch }

fn use_tool(tab: BrowserTab, tool: Str, path: [(F64, F64)]) {
  tab.click(tool)
  drag(tab, path)
}

fn lower(tab: BrowserTab, slider: Str, amount: Int) {
  now = tab.value(slider).to_int() else panic("a slider has a number")
  tab.type(slider, "{now - amount}")
}

pub fn act(tab: BrowserTab, deed: Deed) {
  match deed {
    :open_the_page => tab.reload()
    :resume_profile => if tab.is_visible("Resume profile") { tab.click("Resume profile") }
    :knock => {
      wait_for_clock(tab, "0:01")
      tab.click("Knock")
    }
    :finish_and_start_a_batch => {
      drop_and_score(tab)
      tab.click("New batch")
    }
    :press_the_chosen_goal => tab.click("Medium")
    :draw_where_nothing_is_built => use_tool(tab, "Draw", [(30.0, 4.0)])
    :erase_where_no_wall_is => use_tool(tab, "Erase", [(30.0, 20.0), (30.0, 30.0)])
    :press_a_jet => use_tool(tab, "Jets", [(30.5, 51.0)])
    :retype_a_point => enter(tab, "Blower of the point", "080")
    :make_a_refused_edit => tab.click("Remove the point at 0:00")
    :undo_and_redo_nothing => for key in ["ctrl+z", "ctrl+shift+z"] { tab.press(key) }
    :look_around => {
      for button in ["Pause", "Fast forward", "Mirror", "Sound"] {
        for _ in 0..2 { tab.click(button) }
      }

      use_tool(tab, "Follow", [(30.0, 45.0)])
    }
    :move_the_blower => lower(tab, "Blower", 1)
    :move_the_heat => lower(tab, "Heat", 5)
    :switch_the_profile => tab.click("Use profile")
    :choose_a_goal => tab.click("Dark")
    :add_a_point => tab.click("Add point")
    :change_a_point => enter(tab, "Blower of the point", "79")
    :remove_a_point => tab.click("Remove the point at 0:30")
    :draw_a_wall => use_tool(tab, "Draw", [(4.0, 48.0)])
    :shave_a_wall => use_tool(tab, "Erase", [(13.8, 22.5)])
    :move_a_jet => use_tool(tab, "Jets", [(30.5, 51.0), (31.5, 51.0)])
    :turn_a_valve => {
      tab.click("Jets")
      lower(tab, "Valve", 1)
    }
    :undo => tab.click("Undo")
    :redo => tab.click("Redo")
    :clear_the_walls => tab.click("Clear the walls")
    :choose_a_chamber => tab.click("Twins")
  }
}
