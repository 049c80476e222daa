// The state of the workbench: the tool in hand, what it's doing, and what can be undone.
import ./chamber { Aim, Chamber, Percent, Position }
import ./designs { Design }
import ./gesture { Gesture, Tool }
import ./player
import ./session
import ./setup { Setup }
import ./undoing { Direction, History }

pub var tool = Tool.pen
pub var is_mirrored = false
pub var pointer: Position? = none
var last_chosen_jet = 0
pub live chosen_jet = @last_chosen_jet.clamp(0, max(player.setup.chamber.jets.size - 1, 0))

// If there are any jets, one of them is chosen, whatever has changed the chamber.
tested claim 0 <= @chosen_jet < max(player.setup.chamber.jets.size, 1)

pub type Hand = pointer(id: Int) | keyboard

// Only the hand that began a gesture can go on with it.
data Held { hand: Hand, gesture: Gesture, before: Chamber }

// The slider that made the last change, if one did.
type Slider = valve(jet: Int) | aim(jet: Int)

var held: Held? = none
var sliding: Slider? = none
var history = History()

pub live holder = @held?.hand
pub live can_undo = @history.can_undo()
pub live can_redo = @history.can_redo()

pub fn pick(next: Tool) { @tool = next }
pub fn toggle_mirror() { @is_mirrored = not @is_mirrored }
pub fn choose_jet(k: Int) { @last_chosen_jet = k }

pub fn press(hand: Hand, at: Position) {
  if @tool == :lens { session.follow_bean_at(at) }
  if @held is not none { return }
  before = player.setup.chamber
  var built = before
  gesture = Gesture.begin(@tool, at, edit built) else return
  @last_chosen_jet = gesture.jet() else @chosen_jet
  @held = Held { hand, gesture, before }
  player.set_chamber(built)
  move(hand, at)
}

pub fn move(hand: Hand, to: Position) {
  @pointer = to
  if edit @held is some(held) and held.hand == hand {
    var built = player.setup.chamber
    held.gesture.drag(to, @is_mirrored, edit built)
    player.set_chamber(built)
  }
}

pub fn release(hand: Hand) {
  if @held?.hand == hand { let_go() }
}

pub fn leave() { @pointer = none }

// Every other change to the chamber does this first, since it could remove the jet that's held.
fn let_go() {
  @sliding = none
  ended = @held.take() else return
  @history.note_edit(ended.before, player.setup.chamber)
}

fn change(make_change: fn(edit Chamber)) {
  let_go()
  var built = player.setup.chamber
  make_change(edit built)
  @history.note_edit(player.setup.chamber, built)
  player.set_chamber(built)
}

pub fn undo_change() { retrace(:back) }
pub fn redo_change() { retrace(:forward) }

fn retrace(direction: Direction) {
  let_go()
  var restored = copy player.setup
  if not @history.go(direction, edit restored) { return }
  player.set_chamber(restored.chamber)
  player.set_profile(restored.profile)
  @last_chosen_jet = 0
}

pub fn start_from(design: Design) {
  change((edit built) => built = design.chamber())
  session.start_from(design)
}

pub fn roast_again(earlier: Setup) {
  let_go()
  @history.note_roast_again(player.setup, earlier)
  session.roast_again(earlier)
}

pub fn clear_walls() { change((edit built) => built = Chamber { jets: built.jets }) }
pub fn remove_jet(k: Int) { change((edit built) => _ = built.jets.remove(k)) }

pub fn set_valve(k: Int, strength: Percent) {
  slide(:valve(k), (edit built) => built.jets[k].strength = strength)
}

pub fn set_aim(k: Int, aim: Aim) { slide(:aim(k), (edit built) => built.jets[k].aim = aim) }

// A slider sends many small changes, which are undone as one.
fn slide(slider: Slider, make_change: fn(edit Chamber)) {
  is_first_of_run = @sliding != slider
  let_go()
  var built = player.setup.chamber
  @history.note_slide(built, is_first_of_run)
  make_change(edit built)
  player.set_chamber(built)
  @sliding = slider
}
