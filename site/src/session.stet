// The page's state: the player's settings, and the batch that's in the roaster.
import ./chamber { Percent }
import ./designs { Design }
import ./grade { Grade }
import ./roaster { Celsius, Setup }
import ./world { World }

pub var setup = Setup.of(:fountain)
pub var world = World.new(1)
pub var batch_number: u32 = 1
pub var is_paused = false
pub var is_fast = false

// The panels show this, which changes a few times a second, and not the world itself.
pub var report = @world.report()
const steps_between_reports = 15

pub live is_roasting = @report.phase is :loading | :roasting

pub fn step() {
  @world.step(@setup)
  if @world.steps % steps_between_reports == 0 { @report = @world.report() }
}

pub fn set_blower(blower: Percent) { @setup.blower = blower }
pub fn set_heat(celsius: Celsius) { @setup.celsius = celsius }
pub fn set_goal(goal: Grade?) { @setup.goal = goal }
pub fn toggle_pause() { @is_paused = not @is_paused }
pub fn toggle_fast() { @is_fast = not @is_fast }

pub fn drop_batch() {
  @world.drop_batch()
  @report = @world.report()
  @is_paused = false
}

pub fn new_batch() {
  @batch_number +%= 1
  @world = World.new(@batch_number)
  @report = @world.report()
  @is_paused = false
}

pub fn start_from(design: Design) {
  @setup = Setup { ..Setup.of(design), goal: @setup.goal }
  new_batch()
}
