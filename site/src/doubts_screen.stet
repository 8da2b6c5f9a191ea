// Every doubt that has been raised, with the open ones first.
import fields
import locale
import extra/data_table
import ../../share/layouts { grid_name }
import ../../src/doubts
import ../../src/notices { ClearedDoubt }
import ./doubt_notice { DoubtNotice }
import ./layout { Shell }

data ClearedRow { number: Int, suspect: Text, reason: Text, note: Text, by: Text, at: Moment }

ClearedRow is fields.Fields

fn row_for(doubt: ClearedDoubt) -> ClearedRow {
  ClearedRow {
    number: doubt.number,
    suspect: "{grid_name(doubt.grid)} {doubt.specimen}",
    reason: doubt.reason,
    note: doubt.clearance.text,
    by: doubt.clearance.by,
    at: doubt.clearance.at,
  }
}

view DoubtsScreen() at "/doubts" in Shell {
  live open = await Server.doubts.open()
  live cleared = await Server.doubts.cleared()
  live columns = [
    data_table.column("suspect", "Doubt", cell_class: "wrap"),
    data_table.column("reason", "What was seen", sortable: false, cell_class: "wrap"),
    data_table.column("note", "The manager's note", sortable: false, cell_class: "wrap"),
    data_table.column("at", "Cleared"),
  ]
  live table = data_table.table(@cleared.map(row_for), row => "{row.number}", @columns)

  <title>"Doubts · Grid Box Register"</title>
  <header>
    <hgroup>
      <h1>"Doubts"</h1>
      <p>
        "Anyone can report a grid, from its slot or its own page. Only the manager clears a doubt."
      </p>
    </hgroup>
  </header>
  if @open.doubts.is_empty() { <p class="empty">"No doubt is open."</p> }
  for doubt in @open.doubts { <DoubtNotice doubt={doubt} cards={@open.cards}/> }
  <section>
    <h2>"Cleared"</h2>
    <data_table.Table table={@table} label="Cleared doubts" empty="No doubt has been cleared yet.">
      view cell(row, field) {
        match field {
          "suspect" => <div>
            <a href="/doubts/{row.number}">"Doubt {row.number}"</a><br/>{row.suspect}
          </div>
          "at" => <div>{locale.moment_date(row.at)}<br/><span class="muted">{row.by}</span></div>
          else => "{@table.cell_text(row, field)}"
        }
      }
    </data_table.Table>
    <data_table.Footer table={@table}/>
  </section>
}
