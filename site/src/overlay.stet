// The labels and guides that lie over the canvas.
import ./bench
import ./board
import ./chamber { Jet, Position }
import ./cursor
import ./gauges
import ./gesture
import ./labels { Fit }
import ./layout
import ./player
import ./session
import ./tray { Spot }

// An SVG fits its view box to the stage just as the camera does, so it can use the same places.
pub view Overlay(fit: Fit) {
  (corner, size) = (layout.top_left.to_f64(), layout.size.to_f64())

  <svg viewBox="{corner.x} {corner.y} {size.x} {size.y}">
    <TrayLabels fit={fit}/>
    if bench.tool == :jets {
      for k, jet in player.setup.chamber.jets key k {
        <Handle jet={jet} is_chosen={k == bench.chosen_jet}/>
      }
    } else if bench.tool != :lens and bench.pointer is some(at) and board.is_near(at.x, at.y) {
      <line class="limit" x1="0" x2={board.columns} y1={chamber.first_row} y2={chamber.first_row}/>
      <Brush at={at}/>
      if bench.is_mirrored { <Brush at={chamber.reflection(at)}/> }
    }
    if cursor.is_shown {
      <Cross at={cursor.at} is_down={bench.holder == :keyboard}/>
    }
  </svg>
}

view Cross(at: Position, is_down: Bool) {
  <g class="cross" class.down={is_down}>
    <line x1={at.x - 2.0} x2={at.x + 2.0} y1={at.y} y2={at.y}/>
    <line x1={at.x} x2={at.x} y1={at.y - 2.0} y2={at.y + 2.0}/>
  </g>
}

view TrayLabels(fit: Fit) {
  for label in labels.of(gauges.sections, fit) key label.grade {
    <text
      x={F64(Spot { x: label.middle, y: 0 }.in_picture().x)}
      y={F64(layout.tray_label_y) + fit.sink() / 1000.0}
      font-size={F64(fit.font_size) / 1000.0}
      text-anchor="middle"
    >
      {label.text}
    </text>
  }
}

view Brush(at: Position) {
  radius = if bench.tool == :eraser { chamber.eraser_radius } else { chamber.wall_radius }

  <circle class="brush" cx={at.x} cy={at.y} r={radius}/>
}

view Handle(jet: Jet, is_chosen: Bool) {
  (mouth, knob) = (jet.mouth(), gesture.knob_of(jet))

  <g class="handle" class.chosen={is_chosen}>
    <rect x={mouth.x - 3.3} y={mouth.y - 0.5} width="6.6" height="3.2" rx="0.7"/>
    <line x1={mouth.x} y1={mouth.y - 0.5} x2={knob.x} y2={knob.y}/>
    <circle cx={knob.x} cy={knob.y} r="1"/>
  </g>
}
