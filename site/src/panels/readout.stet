// How the roast is going, in words and figures.
import ../cupping { Cupping }
import ../gauges
import ../player
import ../session
import ../timing
import ./charts { Colors, Curve }

pub view Readout() {
  live report = gauges.report
  live advice = @report.advice(player.setup.chamber)

  <section aria-label="Roast">
    <div class="heading">
      <h2>"Batch {session.batch_number}"</h2>
      <span role="timer">{timing.text(@report.seconds)}</span>
    </div>
    <div class="advice" class.urgent={@advice.is_warning} role="status">
      if session.judged is some(cupping) {
        <Score cupping={cupping}/>
      } else {
        {@advice.words}
      }
    </div>
    <dl class="figures">
      <Figure label="Beans at" value="{@report.celsius} °C"/>
      <Figure label="Circulating" value="{@report.percent_circulating()}%"/>
      <Figure label="Lighter by" value="{@report.percent_lighter}%"/>
      <Figure label="In chamber" value="{@report.census.chamber}"/>
      <Figure label="In chute" value="{@report.census.chute}"/>
      <Figure label="On tray" value="{@report.census.tray}"/>
      <Figure label="First crack" value={timing.text_or_dash(@report.first_crack)}/>
      <Figure label="Scorched" value="{@report.scorched}"/>
    </dl>
  </section>
  <section aria-label="Charts">
    <Curve/>
    <Colors/>
  </section>
}

view Score(cupping: Cupping) {
  <strong class="score">"{cupping.score}"</strong>
  <span>{cupping.verdict.words}</span>
  <small>"Out of 100 as a {cupping.grade.name} roast. Best so far: {session.best_score}"</small>
}

view Figure(label: Str, value: Str) {
  <div><dt>{label}</dt><dd>{value}</dd></div>
}
