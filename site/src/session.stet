// A batch's life: it's loaded, stepped, knocked, dropped, scored and logged.
import ./chamber { Position }
import ./cupping { Cupping }
import ./designs { Design }
import ./gauges
import ./logbook
import ./player
import ./setup { Setup }
import ./tour
import ./world { World }

const steps_between_reports = 15

pub var world = World.new(1)
pub var batch_number: u32 = 1
pub var judged: Cupping? = none
pub var best_score = 0
pub var is_paused = false
pub var is_fast = false

// There's a score just when the page says that the batch is on the tray.
tested claim (@judged is not none) == (gauges.report.phase == :done)

// Its verdict is about the beans that are there.
tested claim if @judged is some(cup) {
  cupping.overlooks_no_harm(cup.verdict, @world.roaster.batch)
    and (cup.verdict is not :superb | :good or gauges.report.first_crack is not none)
}

// No knock goes unrecorded, or leaves the tour on.
tested claim if @world.roaster.last_knock is not none {
  player.recipe.is_changed_by_hand and not tour.is_on()
}

// The clock and the sliders that show are those that the roaster goes by.
tested claim gauges.report.seconds == @world.roaster.seconds()
  and player.setting == @world.roaster.setting(player.setup)

// The report can be a few steps behind the pour's end or the drop, so this asks the roaster.
pub live can_knock = not @is_paused and @world.roaster.can_knock()

pub fn step() {
  @world.step(player.setup)
  is_due = @world.steps % steps_between_reports == 0
  if is_due or @world.roaster.seconds() != gauges.report.seconds { publish() }
  if is_due and tour.gives_up_at(gauges.report.seconds) { @world.drop_batch() }
}

fn publish() {
  // A batch is logged only as it gets its score, and so only once.
  claim logbook.add.calls.size <= 1
  claim if logbook.add called { old @judged is none and @judged is not none }

  gauges.read_from(@world)
  if gauges.report.phase == :done and @judged is none { judge() }
}

fn judge() {
  result = Cupping.of_roast(@world.roaster, player.setup.goal)
  @best_score = max(@best_score, result.score)
  if not tour.is_on() { logbook.add(@batch_number, @world, result, player.recipe) }
  @judged = result
}

pub fn toggle_pause() { @is_paused = not @is_paused }
pub fn toggle_fast() { @is_fast = not @is_fast }

pub fn follow_bean_at(at: Position) {
  @world.follow_bean_at(at.to_f32())
  publish()
}

pub fn knock() {
  // A knock doesn't take over from the profile, and isn't part of what "Roast again" repeats.
  claim identical(player.setup, old player.setup)
    and identical(player.recipe.setup, old player.recipe.setup)
  claim if not @is_paused and old @world.roaster.can_knock() {
    tour.has_ended and player.recipe.is_changed_by_hand
  } else {
    identical(@world, old @world)
      and tour.has_ended == old tour.has_ended
      and tour.design == old tour.design
      and identical(player.recipe, old player.recipe)
  }

  if not @can_knock { return }
  @world.knock(player.setup)
  tour.end()
  player.note_knock()
}

pub fn drop_batch() {
  @world.drop_batch()
  publish()
  @is_paused = false
}

pub fn new_batch() {
  // A roast isn't thrown away before it has a score.
  claim if old @judged is none { identical(@world, old @world) }

  if @judged is none { return }
  player.resume_for_new_batch()
  load_batch()
}

// Replaces the batch at once, whether or not it has a score.
pub fn load_batch() {
  @batch_number = max(@batch_number, logbook.highest_number) +% 1
  @world = World.new(@batch_number)
  player.start_recipe()
  @judged = none
  publish()
  @is_paused = false
}

pub fn start_from(design: Design) {
  player.move_to(design)
  load_batch()
}

// If that roast had been taken over by the end of its pour, so is this one, or its sliders would be
// lost.
pub fn roast_again(earlier: Setup) {
  player.set_setup(earlier)
  load_batch()
}

// The log arrives a moment after the page opens, and the pour starts again if its number is taken.
task go_on_from_log {
  run while not logbook.is_loading

  if logbook.highest_number >= @batch_number { load_batch() }
}
