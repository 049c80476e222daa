// Charts of the batch: its temperatures and its settings over time, and its colors now.
import ../bean
import ../gauges { Followed }
import ../grade { Grade }
import ../journal { Sample, Spell }
import ../logbook
import ../player
import ../profile { Profile, Setting }
import ../record { Reading }
import ../session
import ../shade
import ../timing

const width = 260.0
const curve_height = 180.0
const top_celsius = 300.0

// Below the curve are a strip for the heat, one for the blower, and the time axis that all share.
// Their scales are in a margin on the right.
const strip_height = 30.0
const heat_top = 202.0
const blower_top = 254.0
const axis_y = blower_top + strip_height
const margin = 44.0

const shortest_span = 75

live now = gauges.report.seconds

// The profile from the present second on, if it's switched on and the batch is still in.
live coming = if gauges.is_shut and player.setup.steering != :off {
  spells_from(@now, player.setup.profile)
} else {
  List<Spell>()
}

live old_curve = logbook.compared?.record.curve else List<Reading>()

// How many seconds the time axis covers.
live span = max(
  max(@now, shortest_span),
  max(@coming.last()?.second else 0, @old_curve.last()?.second else 0),
)

fn spells_from(start: Int, plan: Profile) -> List<Spell> {
  List.filled_by(max(plan.last().second - start, 0) + 1, k => Spell {
    second: start + k,
    setting: plan.at(start + k),
  })
}

fn x_at(second: Int, seconds: Int) -> F64 { F64(second) * width / F64(seconds) }
fn y_of(celsius: Int) -> F64 { curve_height * (1.0 - min(F64(celsius) / top_celsius, 1.0)) }
fn corner(x: F64, y: F64) -> Text { "{x.to_fixed(1)},{y.to_fixed(1)}" }

// The corners of an SVG line through the samples that have a temperature.
fn corners_for(samples: [Sample], seconds: Int, celsius_of: fn(Sample) -> Int?) -> List<Text> {
  samples.filter_map(sample => corner(x_at(sample.second, seconds), y_of(try celsius_of(sample))))
}

pub view Curve() {
  live samples = gauges.samples
  live band = corners_for(@samples, @span, sample => sample.high)
    + corners_for(@samples, @span, sample => sample.low).reversed()

  <figure>
    <figcaption>"Bean temperature" <small>"The band holds nine in ten"</small></figcaption>
    <svg
      class="curve"
      viewBox="0 0 {width + margin} {axis_y + 22.0}"
      role="img"
      aria-label="Bean temperature, heat and blower over time"
    >
      <TimeAxis/>
      for celsius in [50, 100, 150] {
        <text x={width + 4.0} y={y_of(celsius) + 4.0}>"{celsius} °C"</text>
      }
      <Mark label="Scorching" celsius={bean.scorch_temperature / bean.degree}/>
      <Mark label="First crack" celsius={bean.crack_temperature / bean.degree}/>
      if gauges.report.first_crack is some(second) { <Crack second={second}/> }
      if not @old_curve.is_empty() {
        <polyline
          class="compared"
          points={@old_curve
            .map(one => corner(x_at(one.second, @span), y_of(one.celsius)))
            .join(" ")}
        />
      }
      <polygon class="band" points={@band.join(" ")}/>
      <polyline
        class="middle"
        points={corners_for(@samples, @span, sample => sample.middle).join(" ")}
      />
      if gauges.followed is some(followed) {
        <polyline
          class="followed"
          points={corners_for(@samples, @span, sample => sample.beans[followed.id]).join(" ")}
        />
      }
      for knob in Knob.all { <Strip knob={knob}/> }
    </svg>
    if logbook.compared is some(entry) {
      <p class="key compared">"Violet: batch {entry.record.number}"</p>
    }
    if not @coming.is_empty() {
      <p class="key">
        if player.setup.steering == :taken_over {
          "Dashed: the profile, if you resume it"
        } else {
          "Dashed: the profile still to come"
        }
      </p>
    }
    if gauges.followed is some(followed) { <p class="followed">{describe(followed)}</p> }
  </figure>
}

// At most six round times.
fn ticks(seconds: Int) -> List<Int> {
  var apart = 15
  while seconds / apart > 5 { apart *= 2 }
  List.filled_by(seconds / apart + 1, k => k * apart)
}

view TimeAxis() {
  <g class="axis">
    for second in ticks(@span) {
      x = x_at(second, @span)
      <line x1={x} x2={x} y1="0" y2={axis_y + 4.0}/>
      <text x={max(x, 15.0)} y={axis_y + 16.0} text-anchor="middle">{timing.text(second)}</text>
    }
  </g>
}

view Crack(second: Int) {
  x = x_at(second, @span)

  <g class="crack">
    <line x1={x} x2={x} y1="18" y2={axis_y}/>
    <text x={x.clamp(60.0, width - 20.0)} y="14" text-anchor="middle">
      "First crack at {timing.text(second)}"
    </text>
  </g>
}

// A strip's scale ends at multiples of its `round` number.
table Knob | title: Str | unit: Str | top: F64   | round: Int {
  heat     | "Heat"     | " °C"     | heat_top   | 50
  blower   | "Blower"   | "%"       | blower_top | 20
}

fn Knob.of(self, setting: Setting) -> Int {
  match self {
    :heat => setting.celsius
    :blower => setting.blower
  }
}

// A strip is too thin for a slider's whole range, so it covers only what's drawn on it.
data Scale { knob: Knob, low: Int, high: Int }

fn Scale.of(knob: Knob, spells: [Spell], present: Setting) -> Scale {
  var least = knob.of(present), most = least
  for spell in spells {
    (least, most) = (min(least, knob.of(spell.setting)), max(most, knob.of(spell.setting)))
  }

  high = max(most.ceil_div(knob.round), 1) * knob.round
  Scale { knob, low: min(least / knob.round * knob.round, high - knob.round), high }
}

fn Scale.y_of(self, value: Int) -> F64 {
  @knob.top + strip_height * F64(@high - value) / F64(@high - @low)
}

// An SVG line that holds each setting until the next, and the last until the second `end`.
fn Scale.stairs(self, spells: [Spell], end: Int, seconds: Int) -> Text {
  var corners = List<Text>()
  for k, spell in spells {
    y = @y_of(@knob.of(spell.setting))
    corners.push(corner(x_at(spell.second, seconds), y))
    corners.push(corner(x_at(spells.get(k + 1)?.second else end, seconds), y))
  }

  corners.join(" ")
}

view Strip(knob: Knob) {
  live scale = Scale.of(knob, gauges.spells + @coming, player.setting)

  <g class="strip {knob.name}">
    <text class="title" x="5" y={knob.top - 6.0}>{knob.title}</text>
    for value in [@scale.high, @scale.low] {
      <line x1="0" x2={width} y1={@scale.y_of(value)} y2={@scale.y_of(value)}/>
      <text x={width + 4.0} y={@scale.y_of(value) + 3.0}>"{value}{knob.unit}"</text>
    }
    if not @coming.is_empty() {
      <polyline
        class="coming"
        class.faint={player.setup.steering == :taken_over}
        points={@scale.stairs(@coming, @span, @span)}
      />
    }
    <polyline class="used" points={@scale.stairs(gauges.spells, @now, @span)}/>
  </g>
}

fn describe(followed: Followed) -> Text {
  one = followed.bean
  cracked = if one.has_cracked { ", cracked" } else { "" }
  "Bean {followed.id + 1}: {Grade.of(one.color).name}{cracked}, {one.temperature / bean.degree} °C, {one.weight() / 1000} mg"
}

view Mark(label: Str, celsius: Int) {
  <line x1="0" x2={width} y1={y_of(celsius)} y2={y_of(celsius)}/>
  <text x="5" y={y_of(celsius) - 3.0}>"{label}, {celsius} °C"</text>
}

const bars_height = 90.0

fn x_of(color: Int) -> F64 { F64(color) * width / F64(bean.charcoal) }

pub view Colors() {
  live counts = gauges.report.colors
  live tallest = F64(max(@counts.max() else 0, 1))

  <figure>
    <figcaption>"Color" <small>"A narrow peak is an even roast"</small></figcaption>
    <svg
      class="linen"
      viewBox="0 0 {width} {bars_height + 16.0}"
      role="img"
      aria-label="How many beans have each color"
    >
      for grade in Grade.all {
        <line x1={x_of(grade.palest)} x2={x_of(grade.palest)} y1="0" y2={bars_height + 16.0}/>
        <text
          class.goal={player.setup.goal == grade}
          x={x_of(grade.middle())}
          y={bars_height + 12.0}
          text-anchor="middle"
        >
          {grade.title}
        </text>
      }
      for bin, count in @counts key bin {
        color = shade.of((2 * bin + 1) * bean.charcoal / (2 * @counts.size)).to_srgb() * 255.0
        height = if count == 0 { 0.0 } else { 1.5 + F64(count) / @tallest * (bars_height - 7.0) }
        <rect
          x={x_of(bin * bean.charcoal / @counts.size) + 0.5}
          y={bars_height - height}
          width={width / F64(@counts.size) - 1.0}
          height={height}
          fill="rgb({F64(color.r)} {F64(color.g)} {F64(color.b)})"
        />
      }
    </svg>
  </figure>
}
