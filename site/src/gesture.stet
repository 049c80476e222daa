// What a press and a drag do to the chamber.
import vectors { vec2 }
import ./board
import ./chamber { Chamber, Jet, Position }

pub table Tool | title: Str | hint: Str {
  pen          | "Draw"     | "Drag in the window to draw a wall."
  ruler        | "Line"     | "Drag out a straight wall. Steep ones keep beans sliding."
  eraser       | "Erase"    | "Drag over a wall to rub it out."
  jets         | "Jets"     | "Drag a jet to move it, or its knob to aim it. Press elsewhere to add one."
  lens         | "Follow"   | "Press a bean, even on the tray, to see its path and its own heat history."
}

pub type Gesture =
  | drawing(last: Position)
  | ruling(start: Position, before: Chamber)
  | erasing(last: Position)
  | moving(jet: Int, grip: Position)
  | aiming(jet: Int)

// A jet's knob is further from its mouth the further its valve is open.
const shortest_reach = 3.0
const longest_reach = 11.0
const grab_radius = 3.0

pub fn knob_of(jet: Jet) -> Position {
  reach = shortest_reach + (longest_reach - shortest_reach) * F64(jet.strength) / 100.0
  jet.mouth() + jet.direction() * reach
}

fn with_knob_at(jet: Jet, knob: Position) -> Jet {
  offset = knob - jet.mouth()
  opening = (offset.length() - shortest_reach) / (longest_reach - shortest_reach)
  degrees = offset.x.atan2(-offset.y).to_degrees().round()
  Jet {
    ..jet,
    aim: degrees.to_int_clamped(-chamber.widest_aim, chamber.widest_aim),
    strength: (opening * 100.0).round().to_int_clamped(0, 100),
  }
}

// Starts a gesture, unless there's nothing for the tool to do there.
pub fn Gesture.begin(tool: Tool, at: Position, edit built: Chamber) -> Gesture? {
  // A knob can reach outside the window.
  if tool == :jets and grab_jet(at, built.jets) is some(gesture) { return gesture }
  if not board.is_near(at.x, at.y) { return none }
  match tool {
    :pen => :drawing(at)
    :ruler => :ruling(at, built)
    :eraser => :erasing(at)
    :jets => add_jet(edit built)
    :lens => none
  }
}

// Takes hold of the nearest knob or body, if there's one within reach.
fn grab_jet(at: Position, jets: [Jet]) -> Gesture? {
  var handles = List<(Position, Gesture)>()
  for k, jet in jets {
    handles.push((jet.mouth() + vec2(0.0, 1.0), :moving(k, jet.mouth() - at)))
    handles.push((knob_of(jet), :aiming(k)))
  }

  (place, gesture) = try handles.min_by(handle => (handle.0 - at).length())
  if (place - at).length() <= grab_radius { gesture } else { none }
}

fn add_jet(edit built: Chamber) -> Gesture? {
  if built.jets.size == chamber.most_jets { return none }
  built.jets.push(Jet { column: 30, row: 30, strength: 60 })
  :moving(built.jets.size - 1, vec2(0.0, -1.0))
}

// With `is_mirrored`, whatever is done to the walls is also done to their reflection.
pub fn Gesture.drag(edit self, to: Position, is_mirrored: Bool, edit built: Chamber) {
  match self {
    :drawing(last) => {
      for (from, end) in strokes(last, to, is_mirrored) { built.draw(from, end) }
      self = :drawing(to)
    }
    :ruling(start, before) => {
      built = copy before
      for (from, end) in strokes(start, to, is_mirrored) { built.draw(from, end) }
    }
    :erasing(last) => {
      for (from, end) in strokes(last, to, is_mirrored) { built.erase(from, end) }
      self = :erasing(to)
    }
    :moving(k, grip) => built.jets[k] = built.jets[k].moved_to(to + grip)
    :aiming(k) => built.jets[k] = with_knob_at(built.jets[k], to)
  }
}

fn strokes(from: Position, to: Position, is_mirrored: Bool) -> List<(Position, Position)> {
  if not is_mirrored { return [(from, to)] }
  [(from, to), (chamber.reflection(from), chamber.reflection(to))]
}

pub fn Gesture.jet(self) -> Int? {
  match self {
    :moving(k, _) | :aiming(k) => k
    else => none
  }
}
