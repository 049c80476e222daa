// The page's state: the player's settings, and the batch that's in the roaster.
import storage
import ./chamber { Chamber, Percent, Point }
import ./cupping { Cupping }
import ./designs { Design }
import ./gauges
import ./grade { Grade }
import ./logbook
import ./profile { Profile, Setting }
import ./record { Recipe }
import ./setup { Celsius, Setup }
import ./world { World }

// The player's setup as they last left it. Each tab goes its own way, and the latest change is
// kept.
live saved = storage.slot("setup", Setup.of(:fountain))

pub var setup = @saved.value.resumed()
pub var world = World.new(1)
pub var batch_number: u32 = 1
var recipe = Recipe { setup: @setup }
pub var judged: Cupping? = none
pub var best_score = 0
pub var is_paused = false
pub var is_fast = false

// The design that a tour has reached. The tour ends when the player knocks, or changes a setting
// or a wall.
var touring: Design? = if @saved.found is none { :fountain } else { none }
const longest_toured_seconds = 80

const steps_between_reports = 15

// There's a score just when the page says that the batch is on the tray.
tested claim (@judged is not none) == (gauges.report.phase == :done)

// Its verdict is about the beans that are there.
tested claim if @judged is some(cup) {
  cupping.overlooks_no_harm(cup.verdict, @world.roaster.batch)
    and (cup.verdict is not :superb | :good or gauges.report.first_crack is not none)
}

// A roast that isn't said to be changed by hand has just the setup that its entry will give.
tested claim if @world.roaster.is_shut() and not @recipe.is_changed_by_hand {
  @recipe.setup == @setup
}

// No knock goes unrecorded, or leaves the tour on.
tested claim if @world.roaster.last_knock is not none {
  @recipe.is_changed_by_hand and @touring is none
}

pub live is_roasting = gauges.report.phase is :loading | :roasting

// The report can be a few steps behind the pour's end or the drop, so this asks the roaster.
pub live can_knock = not @is_paused and @world.roaster.can_knock()
pub live setting = @setup.setting_at(gauges.report.seconds)

// The clock and the sliders that show are those that the roaster goes by.
tested claim gauges.report.seconds == @world.roaster.seconds()
  and @setting == @world.roaster.setting(@setup)

pub fn step() {
  @world.step(@setup)
  is_due = @world.steps % steps_between_reports == 0
  if is_due or @world.roaster.seconds() != gauges.report.seconds { publish() }

  // A bad chamber may never reach its goal, and a tour shouldn't wait for it.
  if is_due and @touring is not none and gauges.report.seconds >= longest_toured_seconds {
    @world.drop_batch()
  }
}

fn publish() {
  // A batch is logged only as it gets its score, and so only once.
  claim logbook.add.calls.size <= 1
  claim if logbook.add called { old @judged is none and @judged is not none }

  gauges.read_from(@world)
  if gauges.report.phase == :done and @judged is none { judge() }
}

fn judge() {
  result = Cupping.of_roast(@world.roaster, @setup.goal)
  @best_score = max(@best_score, result.score)
  if @touring is none { logbook.add(@batch_number, @world, result, @recipe) }
  @judged = result
}

// Only a real change is saved, since it replaces whatever another tab has kept.
fn adjust(change: fn(edit Setup)) {
  before = copy @setup
  change(edit @setup)
  @touring = none
  @recipe.note(@setup, @world.roaster.phase)
  if @setup.is_changed_from(before) { @saved.set(@setup) }
}

pub fn set_chamber(take built: Chamber) { adjust((edit it) => it.chamber = built) }

pub fn set_blower(blower: Percent) { set_by_hand(Setting { ..@setting, blower }) }
pub fn set_heat(celsius: Celsius) { set_by_hand(Setting { ..@setting, celsius }) }
fn set_by_hand(moved: Setting) { adjust((edit it) => it.set_by_hand(moved)) }

pub fn switch_profile(is_on: Bool) {
  second = gauges.report.seconds
  adjust((edit it) => it.switch_profile(is_on, second))
}

pub fn set_profile(edited: Profile) { adjust((edit it) => it.profile = edited) }
pub fn set_goal(goal: Grade?) { adjust((edit it) => it.goal = goal) }
pub fn toggle_pause() { @is_paused = not @is_paused }
pub fn toggle_fast() { @is_fast = not @is_fast }

pub fn follow_bean_at(at: Point) {
  @world.follow_bean_at(at.to_f32())
  publish()
}

pub fn knock() {
  // A knock doesn't take over from the profile, and isn't part of what "Roast again" repeats.
  claim identical(@setup, old @setup) and identical(@recipe.setup, old @recipe.setup)
  claim if not @is_paused and old @world.roaster.can_knock() {
    @touring is none and @recipe.is_changed_by_hand
  } else {
    identical(@world, old @world) and @touring == old @touring and identical(@recipe, old @recipe)
  }

  if not @can_knock { return }
  @world.knock(@setup)
  @touring = none
  @recipe.is_changed_by_hand = true
}

pub fn drop_batch() {
  @world.drop_batch()
  publish()
  @is_paused = false
}

pub fn new_batch() {
  // A roast isn't thrown away before it has a score.
  claim if old @judged is none { identical(@world, old @world) }

  if @judged is none { return }
  if @setup.steering == :taken_over { @setup = @setup.resumed() }
  load_batch()
}

fn load_batch() {
  @batch_number = max(@batch_number, logbook.highest_number) +% 1
  @world = World.new(@batch_number)
  @recipe = Recipe { setup: @setup }
  @judged = none
  publish()
  @is_paused = false
}

pub fn start_from(design: Design) {
  adjust((edit it) => it.move_to(design))
  load_batch()
}

// If that roast had been taken over by the end of its pour, so is this one, or its sliders would be
// lost.
pub fn roast_again(earlier: Setup) {
  adjust((edit it) => it = earlier)
  load_batch()
}

// The log arrives a moment after the page opens, and the pour starts again if its number is taken.
task go_on_from_log {
  run while not logbook.is_loading

  if logbook.highest_number >= @batch_number { load_batch() }
}

// With no setup kept, a reload would bring the tour back. Another tab may have just kept one.
task keep_first_setup {
  run while @touring is none

  @saved.read_again()
  if @saved.found is none { @saved.set(@setup) }
}

// Left alone, the page shows the tray for a while and then roasts in the next chamber.
task tour {
  run while @judged is not none
    and not @is_paused
    and gauges.followed is none
    and @touring is some(design)

  await sleep(10s)
  next = Design.all[(Int(design) + 1) % Design.all.size]
  @setup.move_to(next)
  load_batch()
  @touring = next
}
