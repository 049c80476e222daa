// One batch in the roaster, with all that's kept to show it. None of it is on the GPU, so a roast
// outlasts the loss of one.
import shading { Vec2 }
import ./batch { BeanId }
import ./figures { Figure }
import ./journal { Journal }
import ./puffs { Puffs }
import ./report { Report }
import ./roaster { Roaster }
import ./setup { Setup }

const longest_trail = 240

// `solidity` is how much of the chamber shows. It fades while the batch is dropped through it.
// `trail` is where the followed bean has lately been.
pub type World {
  pub readonly roaster: Roaster,
  pub readonly figures: List<Figure>,
  pub readonly journal: Journal = Journal(),
  pub readonly puffs: Puffs = Puffs(),
  pub readonly solidity: F32 = 1.0,
  pub readonly steps: Int = 0,
  pub readonly followed: BeanId? = none,
  pub readonly trail: List<Vec2> = [],
}

pub fn World.new(seed: u32) -> World {
  roaster = Roaster.new(seed)
  World { figures: figures.of(roaster.batch), roaster }
}

pub fn World.step(edit self, setup: Setup) {
  // What's kept for show has no say in the roast.
  claim (old @roaster).steps_fairly_to(@roaster, setup)
  claim (old @roaster).batch.scorches_fairly_to(@roaster.batch)
  claim @roaster.batch.count_scorched() >= old @roaster.batch.count_scorched()
  claim Int(@roaster.phase) >= Int(old @roaster.phase)
  claim if setup.goal is none and @roaster.phase == :dropping { old @roaster.phase == :dropping }

  @journal.record(@roaster, setup)
  @roaster.step(setup)
  figures.follow(edit @figures, @roaster.batch)
  @puffs.step(@roaster.batch, @figures, @roaster.air)
  @solidity += ((if @roaster.phase == :dropping { 0.12 } else { 1.0 }) - @solidity) * 0.12
  @steps += 1
  if @followed is some(id) and @steps % 2 == 0 {
    @trail.push(@figures[id].at)
    if @trail.size > longest_trail { @trail.remove(0) }
  }
}

// Follows the bean that's nearest to this position, or none if there's none near.
pub fn World.follow_bean_at(edit self, at: Vec2) {
  claim identical(@roaster, old @roaster)

  distances = @figures.map(figure => (figure.at - at).length())
  nearest = distances.min() else return
  @followed = if nearest < 3.0 { distances.find(nearest) } else { none }
  @trail.clear()
}

pub fn World.drop_batch(edit self) {
  claim identical(@roaster.batch, old @roaster.batch) and not @roaster.is_shut()

  @roaster.drop_batch()
}

pub fn World.knock(edit self, setup: Setup) {
  claim if old @roaster.can_knock() {
    (old @roaster).knocks_fairly_to(@roaster, setup)
  } else {
    identical(self, old self)
  }

  claim identical(@roaster.batch.beans, old @roaster.batch.beans) and not @roaster.can_knock()

  @roaster.knock(setup)
}

pub fn World.report(self) -> Report { Report.of(@roaster, @journal) }
