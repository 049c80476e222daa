// What the log keeps of a batch, and which batches it keeps.
import json { Json }
import ./cupping { Cupping }
import ./roaster { Drop, Phase }
import ./setup { Setup }
import ./world { World }

const most_records = 20

// The setup that a roast had when its pour ended, and whether the player changed it or knocked
// from then to the drop.
pub data Recipe { setup: Setup, is_changed_by_hand: Bool = false }
pub Recipe is Json

// "Changed by hand" asks: is the setup different at all from the one that the pour ended with? It's
// asked after each of the player's changes, since one may be taken back before a step.
pub fn Recipe.note(edit self, setup: Setup, phase: Phase) {
  claim identical(@setup, if phase == :loading { setup } else { old @setup })
  claim @is_changed_by_hand == (old @is_changed_by_hand or (phase == :roasting and setup != @setup))

  match phase {
    :loading => @setup = setup
    :roasting => if setup != @setup { @is_changed_by_hand = true }
    :dropping | :done => {}
  }
}

// The temperature of the chamber's middle bean.
pub data Reading { second: Int, celsius: Int }
pub Reading is Json

// A newer record has a greater `stamp`. Batch numbers can't say that, since each tab has its own.
pub data Record {
  stamp: Int,
  number: u32,
  cupping: Cupping,
  scorched: Int,
  first_crack: Int?,
  drop: Drop?,
  curve: List<Reading>,
  recipe: Recipe,
}

pub Record is Json

pub fn Record.of(
  stamp: Int,
  number: u32,
  roast: World,
  cupping: Cupping,
  recipe: Recipe,
) -> Record {
  claim result.number == number and result.cupping == cupping and identical(result.recipe, recipe)
  claim result.scorched == roast.roaster.batch.beans.count(one => one.is_scorched)
  claim result.first_crack == roast.roaster.first_crack and result.drop == roast.roaster.drop
  claim if result.drop is some(drop) {
    any reading in result.curve { reading.second >= drop.second }
  }

  machine = roast.roaster
  var curve =
    roast.journal.samples.map(sample => Reading { second: sample.second, celsius: sample.middle })

  // The journal of a long roast skips some seconds, so it may stop short of the drop.
  if machine.drop is some(drop) and curve.last()?.second != drop.second {
    curve.push(Reading { second: drop.second, celsius: drop.celsius })
  }

  Record {
    stamp,
    number,
    cupping,
    scorched: machine.batch.count_scorched(),
    first_crack: machine.first_crack,
    drop: machine.drop,
    curve,
    recipe,
  }
}

// The time from first crack to the drop, as a percentage of the drop's time.
pub fn development(first_crack: Int?, drop: Int?) -> Int? {
  claim if first_crack is none or drop is none { result is none }
  claim if first_crack is some(start) and drop is some(end) and 0 <= start <= end and end > 0 {
    result is some(percent) and percent * end <= 100 * (end - start) < (percent + 1) * end
  }

  (start, end) = (try first_crack, try drop)
  if end == 0 { none } else { (end - start) * 100 / end }
}

// Records that two tabs made at one instant go by their keys, so that both tabs agree.
pub data Listing { stamp: Int, key: Text }

// Those that the log keeps, newest first.
pub fn latest(all: [Listing]) -> List<Listing> {
  claim result.size == min(all.size, 20)
  claim every kept in result { all.has(kept) }
  claim every k in 1..result.size { result[k - 1].stamp >= result[k].stamp }

  // None goes while an older one stays.
  claim every one in all {
    result.has(one) or result.all(kept => kept.stamp >= one.stamp)
  }

  var sorted = all.sorted_by(one => (-one.stamp, one.key[..]))
  sorted.truncate(most_records)
  sorted
}
