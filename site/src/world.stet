// One batch in the roaster, with all that's kept to show it. None of it is on the GPU, so a roast
// outlasts the loss of one.
import ./figures { Figure }
import ./journal { Journal }
import ./report { Report }
import ./roaster { Roaster, Setup }

// `solidity` is how much of the chamber shows. It fades while the batch is dropped through it.
pub type World {
  pub readonly roaster: Roaster,
  pub readonly figures: List<Figure>,
  pub readonly journal: Journal = Journal(),
  pub readonly solidity: F32 = 1.0,
  pub readonly steps: Int = 0,
}

pub fn World.new(seed: u32) -> World {
  roaster = Roaster.new(seed)
  World { figures: figures.of(roaster.batch), roaster }
}

pub fn World.step(edit self, setup: Setup) {
  @journal.record(@roaster)
  @roaster.step(setup)
  figures.follow(edit @figures, @roaster.batch)
  @solidity += ((if @roaster.phase == :dropping { 0.12 } else { 1.0 }) - @solidity) * 0.12
  @steps += 1
}

pub fn World.drop_batch(edit self) { @roaster.drop_batch() }

pub fn World.report(self) -> Report { Report.of(@roaster, @journal) }
