// Every doubt that has been raised, with the open ones first.
import fields
import locale
import extra/data_table
import ../../src/doubts { DoubtSummary }
import ./doubt_parts { DoubtNotice }
import ./layout { Shell }
import ./slots { full_name }

data ClearedRow { number: Int, suspect: Text, reason: Text, note: Text, by: Text, at: Moment }

ClearedRow is fields.Fields

fn row_for(doubt: DoubtSummary) -> ClearedRow? {
  clearance = try doubt.clearance
  ClearedRow {
    number: doubt.number,
    suspect: full_name(doubt.suspect),
    reason: doubt.report.text,
    note: clearance.text,
    by: clearance.by,
    at: clearance.at,
  }
}

view DoubtsScreen() at "/doubts" in Shell {
  live all = await Server.doubts.list()
  live open = @all.filter(doubt => doubt.clearance is none)
  live columns = [
    data_table.column("suspect", "Doubt", cell_class: "wrap"),
    data_table.column("reason", "What was seen", sortable: false, cell_class: "wrap"),
    data_table.column("note", "The manager's note", sortable: false, cell_class: "wrap"),
    data_table.column("at", "Cleared"),
  ]
  live table = data_table.table(@all.filter_map(row_for), row => "{row.number}", @columns)

  <title>"Doubts · Grid Box Register"</title>
  <header>
    <hgroup>
      <h1>"Doubts"</h1>
      <p>
        "Anyone can report a grid, from its slot or its own page. Only the manager clears a doubt."
      </p>
    </hgroup>
  </header>
  if @open.is_empty() { <p class="empty">"No grid is in doubt."</p> }
  for doubt in @open { <DoubtNotice doubt={doubt}/> }
  <section>
    <h2>"Cleared"</h2>
    <data_table.Table table={@table} label="Cleared doubts" empty="No doubt has been cleared yet.">
      view cell(row, field) {
        match field {
          "suspect" => <div>
            <a href="/doubts/{row.number}">"Doubt {row.number}"</a><br/>{row.suspect}
          </div>
          "at" => <div>{locale.moment_date(row.at)}<br/><span class="muted">{row.by}</span></div>
          else => "{@table.cell_text(row, field)}"
        }
      }
    </data_table.Table>
    <data_table.Footer table={@table}/>
  </section>
}
