import ./chamber { is_wall }

fn stroke(edit built: Chamber, tool: Tool, path: [(F64, F64)], is_mirrored: Bool = false) {
  var gesture = Gesture.begin(tool, vec2(path[0].0, path[0].1), edit built) else return
  for (x, y) in path { gesture.drag(vec2(x, y), is_mirrored, edit built) }
}

const corner = [(10.0, 10.0), (10.0, 30.0), (20.0, 30.0)]

test "the pen follows the pointer, and the ruler joins only its ends" {
  var drawn = Chamber {}, ruled = Chamber {}
  stroke(edit drawn, :pen, corner)
  stroke(edit ruled, :ruler, corner)
  expect is_wall(drawn, 10, 25) and is_wall(drawn, 13, 30) and not is_wall(drawn, 15, 20)
  expect is_wall(ruled, 15, 20) and not is_wall(ruled, 10, 25)
}

test "a mirrored stroke is drawn and erased on both sides" {
  var built = Chamber {}
  stroke(edit built, :pen, corner, is_mirrored: true)
  expect is_wall(built, 13, 30) and is_wall(built, 47, 30)
  stroke(edit built, :eraser, corner, is_mirrored: true)
  expect not built.solids().has(true)
}

test "a jet is added, moved and aimed" {
  var built = Chamber {}
  stroke(edit built, :jets, [(20.5, 41.0)])
  expect built.jets == [Jet { column: 20, row: 40, strength: 60 }]
  stroke(edit built, :jets, [(21.5, 41.0), (31.5, 46.0)])
  expect built.jets == [Jet { column: 30, row: 45, strength: 60 }]
  stroke(edit built, :jets, [(30.5, 37.0), (34.0, 38.94)])
  expect built.jets == [Jet { column: 30, row: 45, aim: 30, strength: 50 }]
}

test "there's a limit to the number of jets" {
  var built = Chamber {}
  for k in 0..6 { stroke(edit built, :jets, [(5.0 + F64(k) * 9.0, 40.0)]) }
  expect built.jets.size == 4
}

test "a press on a jet's body moves that jet, even under another's knob" {
  var built = Chamber { jets: [Jet { column: 30, row: 50 }, Jet { column: 30, row: 40 }] }
  stroke(edit built, :jets, [(30.5, 41.0), (20.5, 41.0)])
  expect built.jets == [Jet { column: 30, row: 50 }, Jet { column: 20, row: 40 }]
}

test "wherever the jets are, a press right on a knob or a body takes hold of it" (
  jets: chamber.Jets,
) {
  // Each jet's knob, and then its body.
  handles = jets.flat_map(jet => [knob_of(jet), jet.mouth() + vec2(0.0, 1.0)])
  for n, at in handles {
    var built = Chamber { jets }
    (k, is_knob) = match Gesture.begin(:jets, at, edit built) {
      some(:aiming(jet)) => (jet, true)
      some(:moving(jet, _)) => (jet, false)
      else => panic("handle {n} can't be held")
    }

    // Two can be in just the same place, and then either will do.
    expect built.jets == jets and handles[2 * k + (if is_knob { 0 } else { 1 })] == at
  }
}

test "no tool builds anything from a press that's outside the window" {
  var built = Chamber {}
  stroke(edit built, each(Tool.all), [(30.0, 66.0), (30.0, 30.0)])
  expect built == Chamber {}
}
