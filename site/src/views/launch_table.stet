// This challenge's launches side by side, to compare them or to go back to one.
import fields
import extra/data_table
import ../game
import ../on_show
import ../playback
import ../rules/verdict { verdict }
import ../saved_logbook
import ../stance
import ./rating { Stars }
import ./words { fold_words, throw_words, trim_words }

data Entry {
  number: Int,
  folds: Text,
  trim: Text,
  throw: Text,
  result: Text,
  won: Int,
  is_helped: Bool,
}

Entry is fields.Fields

// A launch that's still in the air has no entry yet.
fn entries() -> List<Entry> {
  game.attempts[..game.launches_down(stance.challenge).size].map(attempt => Entry {
    number: attempt.number(),
    folds: fold_words(attempt.launch.design),
    trim: trim_words(attempt.launch.design),
    throw: throw_words(attempt.launch.throw),
    result: verdict(attempt.flight, stance.challenge),
    won: attempt.stars,
    is_helped: saved_logbook.value.is_helped(stance.challenge, attempt.index),
  })
}

pub view LaunchTable() {
  live rows = entries()
  live columns = [
    data_table.column("number", "Launch", sortable: false, width: 70),
    data_table.column("folds", "Plane", sortable: false, width: 295),
    data_table.column("throw", "Throw", sortable: false, width: 125),
    data_table.column("result", "Result", sortable: false),
    data_table.actions_column("Actions", width: 150),
  ]
  live table = data_table.table(@rows, entry => "{entry.number}", @columns)

  if not @rows.is_empty() {
    <section class="sheet logbook" aria-label="Logbook">
      <h2>"Logbook"</h2>
      <data_table.Table table={@table} label="Launches" class="in-pane">
        view cell(entry, field) {
          match field {
            "folds" => <span class="plane">{entry.folds}<small>{entry.trim}</small></span>
            "result" => <span class="result">
              {entry.result}
              if entry.won > 0 { " " <Stars count={entry.won}/> }
              if entry.is_helped { " " <small>"with help"</small> }
            </span>
            "actions" => <Actions number={entry.number}/>
            else => "{@table.cell_text(entry, field)}"
          }
        }
      </data_table.Table>
    </section>
  }
}

view Actions(number: Int) {
  <span class="actions">
    <button
      class="small"
      aria-label="Trace launch {number}"
      aria-pressed={on_show.has_index(number - 1)}
      disabled={playback.is_airborne}
      on.click={playback.show(number - 1)}
    >
      "Trace"
    </button>
    <button
      class="small"
      aria-label="Reuse launch {number}"
      data-tip="Put this plane on the bench, and aim as you did then."
      on.click={game.reuse(number - 1)}
    >
      "Reuse"
    </button>
  </span>
}
