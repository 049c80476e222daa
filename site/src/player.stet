// The player's setup: as it is now, as the browser keeps it, and as the log will give it.
import storage
import ./chamber { Chamber, Percent }
import ./designs { Design }
import ./gauges
import ./grade { Grade }
import ./profile { Profile, Setting }
import ./record { Recipe }
import ./session
import ./setup { Celsius, Setup }
import ./tour

// Each tab goes its own way, and the latest change is kept.
live saved = storage.slot("setup", Setup.of(:fountain))

// Whether the browser had kept no setup when this tab opened.
pub var is_new = @saved.found is none

pub var setup = @saved.value.resumed()
pub var recipe = Recipe { setup: @setup }

// Where the sliders are.
pub live setting = @setup.setting_at(gauges.report.seconds)

// A roast that isn't said to be changed by hand has just the setup that its entry will give.
tested claim if session.world.roaster.is_shut() and not @recipe.is_changed_by_hand {
  @recipe.setup == @setup
}

// ## The player's changes

// Each use of a control comes here, even one that leaves the setup as it was.
fn adjust(change: fn(edit Setup)) {
  before = copy @setup
  change(edit @setup)
  tour.end()
  @recipe.note(@setup, session.world.roaster.phase)

  // Saving replaces whatever another tab has kept, so it takes a real change.
  if @setup.is_worth_saving_after(before) { @saved.set(@setup) }
}

pub fn set_chamber(take built: Chamber) { adjust((edit it) => it.chamber = built) }

pub fn set_blower(blower: Percent) { set_by_hand(Setting { ..@setting, blower }) }
pub fn set_heat(celsius: Celsius) { set_by_hand(Setting { ..@setting, celsius }) }
fn set_by_hand(moved: Setting) { adjust((edit it) => it.set_by_hand(moved)) }

pub fn switch_profile(is_on: Bool) {
  second = gauges.report.seconds
  adjust((edit it) => it.switch_profile(is_on, second))
}

pub fn set_profile(edited: Profile) { adjust((edit it) => it.profile = edited) }
pub fn set_goal(goal: Grade?) { adjust((edit it) => it.goal = goal) }
pub fn move_to(design: Design) { adjust((edit it) => it.move_to(design)) }
pub fn set_setup(whole: Setup) { adjust((edit it) => it = whole) }

// ## The page's own changes

// "New batch" and the tour go around `adjust`, since the player has touched no part of the setup.
// So the tour goes on, and nothing is saved. Each then loads a batch, which starts a new recipe.
pub fn resume_for_new_batch() {
  if @setup.steering == :taken_over { @setup = @setup.resumed() }
}

pub fn move_for_tour(design: Design) { @setup.move_to(design) }

// ## The recipe, and a first setup

pub fn start_recipe() { @recipe = Recipe { setup: @setup } }
pub fn note_knock() { @recipe.is_changed_by_hand = true }

pub fn keep_first_setup() {
  // Another tab may have just kept one.
  @saved.read_again()
  if @saved.found is none { @saved.set(@setup) }
}
