// The steps of Undo, and what counts as one. Each brings back a chamber, and only a "Roast again" a
// profile too.
import extra/undo
import ./chamber { Chamber }
import ./profile { Profile }
import ./setup { Setup }

// A chamber to go back or forward to. If a "Roast again" led to it, `profile_before_press` is the
// profile that the press replaced, and once that's undone, `profile_for_redo` is the one that the
// Undo replaced.
data Version { chamber: Chamber, profile_before_press: Profile?, profile_for_redo: Profile? = none }

// `profile_for_undo` is the profile that the next Undo brings back, if it brings back any.
pub type History {
  versions: undo.History<Version> = undo.History<Version>.new(max_steps: 50),
  profile_for_undo: Profile? = none,
}

pub fn History.new() -> History { History {} }
pub fn History.can_undo(self) -> Bool { @versions.can_undo() }
pub fn History.can_redo(self) -> Bool { @versions.can_redo() }

// ## What counts as a step

// For a gesture or a button: is the chamber different at all? Even a stroke that builds nothing can
// make it so.
pub fn History.note_edit(edit self, before: Chamber, after: Chamber) {
  if before != after { @record(before) }
}

// For a jet's slider: does this move begin a run of them? It's not asked whether the jet changed.
pub fn History.note_slide(edit self, before: Chamber, is_first_of_run: Bool) {
  if is_first_of_run { @record(before) }
}

// For "Roast again": has a wall's outline, a jet or one of the profile's points changed?
pub fn History.note_roast_again(edit self, before: Setup, after: Setup) {
  if after.chamber.is_like(before.chamber) and after.profile == before.profile { return }
  @record(before.chamber)
  @profile_for_undo = before.profile
}

fn History.record(edit self, take before: Chamber) {
  @versions.record(Version { chamber: before, profile_before_press: @profile_for_undo.take() })
}

// ## Going back and forward

pub type Direction = back | forward

// Undoes or redoes a step, or returns false if there's none that way.
pub fn History.go(edit self, direction: Direction, edit now: Setup) -> Bool {
  var version = Version { chamber: now.chamber, profile_before_press: @profile_for_undo }
  match direction {
    :back => {
      if @profile_for_undo is not none { version.profile_for_redo = now.profile }
      if not @versions.undo(edit version) { return false }
      if @profile_for_undo is some(plan) { now.profile = plan }
    }
    :forward => {
      if not @versions.redo(edit version) { return false }
      if version.profile_for_redo is some(plan) { now.profile = plan }
    }
  }

  (now.chamber, @profile_for_undo) = (version.chamber, version.profile_before_press)
  true
}
