// Charts of the batch: its temperatures over time, and its colors now.
import ../bean
import ../grade { Grade }
import ../journal { Entry }
import ../session { Followed }
import ../shade

const width = 260.0
const curve_height = 180.0
const top_celsius = 300.0

fn y_of(celsius: Int) -> F64 { curve_height * (1.0 - min(F64(celsius) / top_celsius, 1.0)) }

// An SVG line through the entries that have a temperature.
fn points(entries: [Entry], celsius_of: fn(Entry) -> Int?) -> List<Text> {
  seconds = F64(max(entries.last()?.second else 0, 75))
  entries.filter_map(entry => {
    "{(F64(entry.second) * width / seconds).to_fixed(1)},{y_of(try celsius_of(entry)).to_fixed(1)}"
  })
}

pub view Curve() {
  live entries = session.entries
  live band =
    points(@entries, entry => entry.high) + points(@entries, entry => entry.low).reversed()

  <figure>
    <figcaption>"Bean temperature" <small>"The band holds nine in ten"</small></figcaption>
    <svg viewBox="0 0 {width} {curve_height}" role="img" aria-label="Bean temperature over time">
      <Mark label="Scorching" celsius={bean.scorch_temperature / bean.degree}/>
      <Mark label="First crack" celsius={bean.crack_temperature / bean.degree}/>
      <polygon class="band" points={@band.join(" ")}/>
      <polyline class="middle" points={points(@entries, entry => entry.middle).join(" ")}/>
      if session.followed is some(followed) {
        <polyline
          class="followed"
          points={points(@entries, entry => entry.beans[followed.id]).join(" ")}
        />
      }
    </svg>
    if session.followed is some(followed) { <p class="followed">{describe(followed)}</p> }
  </figure>
}

fn describe(followed: Followed) -> Text {
  one = followed.bean
  cracked = if one.has_cracked { ", cracked" } else { "" }
  "Bean {followed.id + 1}: {Grade.of(one.color).name}{cracked}, {one.temperature / bean.degree} °C, {one.weight() / 1000} mg"
}

view Mark(label: Str, celsius: Int) {
  <line x1="0" x2={width} y1={y_of(celsius)} y2={y_of(celsius)}/>
  <text x="5" y={y_of(celsius) - 3.0}>"{label}, {celsius} °C"</text>
}

const bars_height = 90.0

fn x_of(color: Int) -> F64 { F64(color) * width / F64(bean.charcoal) }

pub view Colors() {
  live counts = session.report.colors
  live tallest = F64(max(@counts.max() else 0, 1))

  <figure>
    <figcaption>"Color" <small>"A narrow peak is an even roast"</small></figcaption>
    <svg
      class="linen"
      viewBox="0 0 {width} {bars_height + 16.0}"
      role="img"
      aria-label="How many beans have each color"
    >
      for grade in Grade.all {
        <line x1={x_of(grade.palest)} x2={x_of(grade.palest)} y1="0" y2={bars_height + 16.0}/>
        <text
          class.goal={session.setup.goal == grade}
          x={x_of(grade.middle())}
          y={bars_height + 12.0}
          text-anchor="middle"
        >
          {grade.title}
        </text>
      }
      for bin, count in @counts key bin {
        color = shade.of((2 * bin + 1) * bean.charcoal / (2 * @counts.size)).to_srgb() * 255.0
        height = if count == 0 { 0.0 } else { 1.5 + F64(count) / @tallest * (bars_height - 7.0) }
        <rect
          x={x_of(bin * bean.charcoal / @counts.size) + 0.5}
          y={bars_height - height}
          width={width / F64(@counts.size) - 1.0}
          height={height}
          fill="rgb({F64(color.r)} {F64(color.g)} {F64(color.b)})"
        />
      }
    </svg>
  </figure>
}
