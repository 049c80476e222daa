// The tour. Left alone, the page roasts in each chamber in turn, and logs none of those batches.
import ./designs { Design }
import ./gauges
import ./player
import ./session

const longest_roast_seconds = 80
const time_on_tray = 10s

// The chamber that it has reached.
pub var design = Design.fountain
pub var has_ended = false

pub fn is_on() -> Bool { player.is_new and not @has_ended }

// A knock ends it, and so does any use of a control that sets a wall, a jet, a setting or the
// profile, even a press on what's already chosen.
pub fn end() { @has_ended = true }

// A bad chamber may never reach its goal, and a tour shouldn't wait for it.
pub fn gives_up_at(second: Int) -> Bool { is_on() and second >= longest_roast_seconds }

task move_on {
  run while is_on()
    and session.judged is not none
    and not session.is_paused
    and gauges.followed is none

  await sleep(time_on_tray)
  @design = Design.all[(Int(@design) + 1) % Design.all.size]
  player.move_for_tour(@design)
  session.load_batch()
}

// With no setup kept, a reload would bring the tour back.
task stay_ended {
  run while not is_on()

  player.keep_first_setup()
}
