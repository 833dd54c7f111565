// Every machine's longest board, in one table.
import fields
import extra/data_table
import ../rules/run { Run, Verdict }
import ../rules/rungs { ladder }
import ../rules/wording { list_names }
import ../state/checks
import ../state/selection
import ../state/settings
import ../state/side_tabs
import ../state/working_spots

table Tone | class: Literal {
  good     | "badge success"
  caution  | "badge warning"
  bad      | "badge danger"
}

data Row {
  id: Int,
  name: Text,
  longest: Int,
  after_rolling: Int,
  to_move: Text,
  rolled_out: Int?,
  is_awaited: Bool,
  verdict: Text,
  tone: Tone,
}

Row is fields.Fields

fn row_for(run: Run) -> Row {
  (verdict, tone) = match run.verdict() {
    :fits => ("Fits", Tone.good)
    :roll_aside(items) => ("Roll {items.size}", Tone.caution)
    :stopped if working_spots.must_roll_out(run) => ("Roll out", Tone.caution)
    :stopped => (if run.is_too_wide() { "Too wide" } else { "Stopped" }, Tone.bad)
  }

  Row {
    id: run.machine.id,
    name: run.machine.name,
    longest: run.longest(),
    after_rolling: run.longest_after_rolling(),
    to_move: list_names(ladder(run, settings.units).flat_map(rung => rung.to_move)),
    rolled_out: working_spots.gain(run),
    is_awaited: working_spots.is_awaited(run),
    verdict,
    tone,
  }
}

pub view Report() {
  live rows = checks.runs.map(row_for)
  live columns = [
    data_table.column("name", "Machine"),
    data_table.column("longest", "As it is", width: 92),
    data_table.column("after_rolling", "After rolling", width: 108),
    data_table.column("verdict", "Sample", sortable: false, width: 78),
  ]
  live table = data_table.table(@rows, row => "{row.id}", @columns, is_paged: false)

  <section class="report">
    <h2>"Longest boards"</h2>
    <data_table.Table
      table={@table}
      label="Longest boards"
      cards={false}
      empty="There are no machines yet."
    >
      view cell(row, field) { <Cell row={row} field={field}/> }
    </data_table.Table>
  </section>
}

view Cell(row: Row, field: Str) {
  match field {
    "name" => {
      <button
        class="row-link plain machine-name"
        data-hue={checks.hue_of(row.id)}
        aria-label="Check {row.name}"
        aria-current={if checks.is_watched(row.id) { "true" } else { none }}
        on.click={
          selection.pick(:item(row.id))
          side_tabs.show(:results)
        }
      >
        {row.name}
      </button>
    }
    "longest" => <b class="now">{figure(row.longest)}</b>
    "after_rolling" => {
      if row.to_move.is_empty() {
        <span class="rolled muted">"no gain"</span>
      } else {
        <b class="rolled">{figure(row.after_rolling)}</b>
        <small class="to-move">{row.to_move}</small>
      }
      if row.rolled_out is some(length) {
        <small class="rolled-out">"{settings.units.long(length)} rolled out"</small>
      } else if row.is_awaited {
        <small class="awaited muted">"checking…"</small>
      }
    }
    else => <span class={row.tone.class}>{row.verdict}</span>
  }
}

fn figure(length: Int) -> Text {
  if settings.units.rounded_down(length) == 0 { "none" } else { settings.units.long(length) }
}
