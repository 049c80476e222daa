// The log of batches.
import fields
import extra/data_table { Column }
import ../bench
import ../logbook { Logged }
import ../record
import ../timing { dash }

// An entry as it's shown.
data Line {
  id: Text,
  batch: Text,
  score: Text,
  grade: Text,
  verdict: Text,
  scorched: Text,
  first_crack: Text,
  drop: Text,
  celsius: Text,
  development: Text,
  is_changed_by_hand: Bool,
}

Line is fields.Fields

fn Line.of(entry: Logged) -> Line {
  one = entry.record
  development = record.development(one.first_crack, one.drop?.second)
  Line {
    id: entry.key,
    batch: "{one.number}",
    score: "{one.cupping.score}",
    grade: one.cupping.grade.title,
    verdict: one.cupping.verdict.words,
    scorched: "{one.scorched}",
    first_crack: timing.text_or_dash(one.first_crack),
    drop: timing.text_or_dash(one.drop?.second),
    celsius: one.drop.map(drop => "{drop.celsius} °C") else dash,
    development: development.map(percent => "{percent}%") else dash,
    is_changed_by_hand: one.recipe.is_changed_by_hand,
  }
}

// The log is always newest first, so no column sorts it.
fn column(field: Str, label: Str) -> Column { data_table.column(field, label, sortable: false) }

const columns: List<Column> = [
  column("batch", "Batch"),
  column("score", "Score"),
  column("grade", "Grade"),
  column("verdict", "Verdict"),
  column("scorched", "Scorched"),
  column("first_crack", "First crack"),
  column("drop", "Drop"),
  column("celsius", "Beans at"),
  column("development", "Development"),
  data_table.column("buttons", "Actions", has_data: false),
]

pub view Ledger() {
  live lines = if logbook.is_loading { none } else { some(logbook.entries.map(Line.of)) }
  live table = data_table.table(@lines, line => line.id, columns)

  <section class="log" aria-label="Log">
    <h2>"Log"</h2>
    <data_table.Table
      table={@table}
      label="The latest batches"
      empty="No batches yet. The tour's aren't logged."
      class="in-pane"
    >
      view cell(line, field) {
        if field == "buttons" { <Buttons line={line}/> } else { {@table.cell_text(line, field)} }
        if field == "verdict" and line.is_changed_by_hand { " " <em>"Changed by hand"</em> }
      }
    </data_table.Table>
  </section>
}

fn roast_again(key: Str) {
  entry = logbook.entries.first_where(it => it.key == key) else return
  bench.roast_again(entry.record.recipe.setup)
}

view Buttons(line: Line) {
  <div class="buttons" role="group" aria-label="Entry for batch {line.batch}">
    <button
      class="small"
      aria-pressed={logbook.compared?.key == line.id}
      on.click={logbook.toggle_comparison(line.id)}
    >
      "Compare"
    </button>
    <button class="small" on.click={roast_again(line.id)}>"Roast again"</button>
  </div>
}
