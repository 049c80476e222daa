// How the roast is going, in words and figures.
import ../session

pub view Readout() {
  live report = session.report

  <section aria-label="Roast">
    <div class="heading">
      <h2>"Batch {session.batch_number}"</h2>
      <span role="timer">"{@report.seconds / 60}:{(@report.seconds % 60).zero_pad(2)}"</span>
    </div>
    <p class="advice" class.urgent={@report.advice().is_warning} role="status">
      {@report.advice().words}
    </p>
    <dl class="figures">
      <Figure label="Beans at" value="{@report.celsius} °C"/>
      <Figure label="Circulating" value="{@report.percent_circulating()}%"/>
      <Figure label="Lighter by" value="{@report.percent_lighter}%"/>
      <Figure label="In chamber" value="{@report.census.chamber}"/>
      <Figure label="In chute" value="{@report.census.chute}"/>
      <Figure label="On tray" value="{@report.census.tray}"/>
    </dl>
  </section>
}

view Figure(label: Str, value: Str) {
  <div><dt>{label}</dt><dd>{value}</dd></div>
}
