// What has happened to each bean so far, and how the roaster was set, for the chart and the advice.
import ./batch { Batch, BeanId }
import ./bean
import ./motion
import ./profile { Setting }
import ./roaster { Roaster, steps_a_second }
import ./setup { Setup }

// One second's temperatures: each bean's in degrees, or none if it wasn't in the chamber, and the
// range that holds nine in ten of them.
pub data Sample { second: Int, beans: List<Int?>, low: Int, middle: Int, high: Int }

// A setting, and the second of the clock in which it begins. It lasts until the next one's.
pub data Spell { second: Int, setting: Setting }

// A roast can be left on for ever, so a full journal forgets every other sample.
const most_samples = 200

// A bean counts as circulating if it has finished a climb of this height within this many steps.
// One that's pinned over a jet shakes, but gets nowhere.
const shortest_climb = 3 * motion.cell_size
const memory_steps = 10 * steps_a_second

// `lowest` is the furthest down that each bean has been since its last climb.
pub type Journal {
  pub readonly samples: List<Sample> = [],
  pub readonly spells: List<Spell> = [],
  last_climbs: List<Int?> = List.filled(batch.size, none),
  lowest: List<Int> = List.filled(batch.size, 0),
  seconds_apart: Int = 1,
}

pub fn Journal.new() -> Journal { Journal {} }

// This is called before each step.
pub fn Journal.record(edit self, roaster: Roaster, setup: Setup) {
  // Every setting that a step of the roast uses is noted, however briefly it lasts.
  claim if roaster.phase == :roasting { @spells.last()?.setting == roaster.setting(setup) }

  if roaster.phase != :roasting { return }
  setting = roaster.setting(setup)
  if @spells.last()?.setting != setting {
    @spells.push(Spell { second: roaster.seconds(), setting })
  }

  now = roaster.roasting_steps
  for id, place in roaster.batch.places {
    if place is :chamber(body) { @track(id, body.y, now) }
  }

  if now % (@seconds_apart * steps_a_second) == 0 {
    @add_sample(roaster.batch, now / steps_a_second)
  }
}

fn Journal.track(edit self, id: Int, y: Int, now: Int) {
  @lowest[id] = max(@lowest[id], y)
  if @lowest[id] - y >= shortest_climb { (@last_climbs[id], @lowest[id]) = (now, y) }
}

fn Journal.add_sample(edit self, beans: Batch, second: Int) {
  degrees: List<Int?> = List.filled_by(batch.size, id => {
    if beans.places[id] is :chamber(_) { beans.beans[id].temperature / bean.degree } else { none }
  })

  sorted = degrees.filter_map(one => one).sorted()
  if sorted.is_empty() { return }
  (low, middle, high) =
    (sorted[sorted.size / 20], sorted[sorted.size / 2], sorted[sorted.size * 19 / 20])
  @samples.push(Sample { second, beans: degrees, low, middle, high })
  if @samples.size > most_samples {
    apart = @seconds_apart * 2
    @samples.retain(sample => sample.second % apart == 0)
    @seconds_apart = apart
  }
}

pub fn Journal.is_circulating(self, id: BeanId, now: Int) -> Bool {
  @last_climbs[id] is some(climbed) and now - climbed <= memory_steps
}
