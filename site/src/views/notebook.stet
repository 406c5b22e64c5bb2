// Every seam that has been sewn, with what was changed for it and what came of that.
import fields
import extra/data_table
import ../bench
import ../rules/session { Trial }
import ../words/changes
import ../words/seams

data Entry { number: Int, fabric: Text, change: Text, outcome: Text, pull: Text, causes: Text }
pub Entry is fields.Fields

const columns: List<data_table.Column> = [
  data_table.column("number", "Seam", sortable: false, width: 100),
  data_table.column("fabric", "Scrap", sortable: false, width: 140),
  data_table.column("change", "What was changed", sortable: false, cell_class: "wrap"),
  data_table.column("outcome", "What it showed", sortable: false, cell_class: "wrap"),
  data_table.column("pull", "When pulled", sortable: false, cell_class: "wrap"),
  data_table.column("causes", "Why", sortable: false, cell_class: "wrap"),
]

fn entry_at(index: Int) -> Entry {
  trial = bench.session.trials[index]
  previous = bench.session.trials.get(index - 1)?.seam
  is_unchanged = previous is some(seam) and seam.looks_like(trial.seam)
  Entry {
    number: index + 1,
    fabric: trial.seam.machine.fabric.label,
    change: changes.summary(previous?.machine else bench.session.as_found, trial),
    outcome: seams.symptoms(trial.seam) + if is_unchanged { ", just as before" } else { "" },
    pull: trial.seam.pull_shown()?.outcome.label else "Not pulled",
    causes: causes_of(trial),
  }
}

fn causes_of(trial: Trial) -> Text {
  match trial.seam.standing() {
    :good => "Nothing was wrong"
    :faulty if bench.is_explained(trial) =>
      trial.seam.causes().map(cause => cause.label).join(" · ")
    :faulty | :doubtful => "Not worked out yet"
  }
}

pub view Notebook() {
  live entries = List.filled_by(bench.finished_count, index => entry_at(index))
  live table = data_table.table(@entries, entry => "{entry.number}", columns, is_paged: false)

  <section class="panel notebook">
    <h2>"Notebook"</h2>
    <data_table.Table
      table={@table}
      label="Test seams"
      empty="Each seam that you sew is noted here."
    >
      view cell(entry, field) {
        if field == "number" {
          <SeamLink number={entry.number}/>
        } else {
          "{@table.cell_text(entry, field)}"
        }
      }
    </data_table.Table>
  </section>
}

view SeamLink(number: Int) {
  <button
    class="small"
    aria-pressed={bench.shown == number - 1}
    on.click={
      bench.show_seam(number - 1)
      Window.scroll_into_view("seam")
    }
  >
    "Seam {number}"
  </button>
}
