// The whole history, or one slot's, to page through and search.
import locale
import extra/data_table { Query }
import ../../share/layouts { Slot }
import ../../src/history
import ./grid_parts { GridLink }
import ./happenings { Sentence }
import ./layout { Shell }

view HistoryScreen(
  box: Text = "",
  slot: Int? = none,
  edit search: Text = "",
  edit sort: Text = "",
  edit page: Int = 1,
  edit page_size: Int = 25,
) at "/history" in Shell {
  // An awaited query runs before its view is drawn, so it can't use the two live values below.
  live found =
    await Server.history.search(slot_of(box, slot), query_of(@search, @sort, @page, @page_size))
  live only = slot_of(box, slot)
  live query = query_of(@search, @sort, @page, @page_size)

  live columns = [
    data_table.column("deed", "What happened", sortable: false, cell_class: "wrap"),
    data_table.column("specimen", "Grid", sortable: false, cell_class: "wrap"),
    data_table.column("at", "When", sortable: false),
    data_table.column("line", "Line", cell_class: "wide-only"),
  ]

  // The table describes the rows that have come, which may not be those that were last asked for.
  live shown = Query { ..@found.query, search: @search }
  live table = data_table.table(
    @found.rows,
    happening => "{happening.line}",
    @columns,
    @shown,
    default_sort: "-line",
    server_total: @found.total,
    is_loading: @found.query != @query,
    on.query: (@search, _, @sort, @page, @page_size) = value.parts(),
  )
  live heading = if @only is some(one) { "History of slot {one.name()}" } else { "History" }

  <title>"{@heading} · Grid Box Register"</title>
  <header>
    <hgroup>
      <h1>{@heading}</h1>
      <p>"Lines are added at the end, and nobody can change one or take it out."</p>
    </hgroup>
    <div class="search"><data_table.Search table={@table} label="Search the history"/></div>
  </header>
  <data_table.Table table={@table} label={@heading} empty="Nothing has happened here yet.">
    view cell(happening, field) {
      match field {
        "line" => "{happening.line}"
        "at" => "{locale.date_time(happening.at)}"
        "deed" => <div><Sentence happening={happening}/></div>
        else => <GridLink number={happening.grid} specimen={happening.specimen}/>
      }
    }
  </data_table.Table>
  <data_table.Footer table={@table}/>
}

fn slot_of(box: Str, slot: Int?) -> Slot? { slot.map(number => Slot { box, number }) }

fn query_of(search: Str, sort: Str, page: Int, page_size: Int) -> Query {
  Query { search, sort, page, page_size }
}
