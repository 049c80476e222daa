// The steps of Undo. Each brings back a chamber, and only a "Roast again" a profile too.
import extra/undo
import ./chamber { Chamber }
import ./profile { Profile }

// The profile just before a "Roast again", and the one that Redo brings back.
data Swap { before: Profile, after: Profile }

// `swap` is that of the step which led to this version.
data Version { chamber: Chamber, swap: Swap? }

// `swap` is that of the step which Undo would take back next.
pub type History {
  versions: undo.History<Version> = undo.History<Version>.new(max_steps: 50),
  swap: Swap? = none,
}

pub fn History.new() -> History { History {} }
pub fn History.can_undo(self) -> Bool { @versions.can_undo() }
pub fn History.can_redo(self) -> Bool { @versions.can_redo() }

pub fn History.record(edit self, take before: Chamber) {
  @versions.record(Version { chamber: before, swap: @swap.take() })
}

pub fn History.record_with_profile(
  edit self,
  take built: Chamber,
  before: Profile,
  after: Profile,
) {
  @record(built)
  @swap = Swap { before, after }
}

pub fn History.undo(edit self, edit built: Chamber, edit plan: Profile) -> Bool {
  if not @can_undo() { return false }
  if edit @swap is some(swap) { swap.after = replace(edit plan, swap.before) }
  var version = Version { chamber: built, swap: @swap }
  @versions.undo(edit version)
  (built, @swap) = (version.chamber, version.swap)
  true
}

pub fn History.redo(edit self, edit built: Chamber, edit plan: Profile) -> Bool {
  var version = Version { chamber: built, swap: @swap }
  if not @versions.redo(edit version) { return false }
  (built, @swap) = (version.chamber, version.swap)
  if @swap is some(swap) { plan = copy swap.after }
  true
}
