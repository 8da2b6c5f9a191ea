// Every grid in the register, for finding where a specimen is.
import fields
import icons { Icon }
import extra/data_table
import ../../share/layouts { grid_name }
import ../../src/cards { GridCard }
import ../../src/grids
import ./grid_forms { NewGridDialog }
import ./grid_parts { MarkBadge, PlaceLink }
import ./grid_words { place_words }
import ./layout { Shell }

// The table sorts and searches these texts.
data GridRow { number: Int, name: Text, specimen: Text, preparation: Text, place: Text, mark: Text }

GridRow is fields.Fields

fn row_for(card: GridCard) -> GridRow {
  GridRow {
    number: card.number,
    name: grid_name(card.number),
    specimen: card.label.specimen,
    preparation: card.label.preparation,
    mark: card.mark.words,
    place: match card.whereabouts {
      :in_slot(slot) => slot.name()
      :out(loan) => "with {loan.holder}"
      :thrown_away(_) => place_words(card.whereabouts)
    },
  }
}

fn tally(cards: [GridCard]) -> Text {
  stored = cards.count(card => card.whereabouts is :in_slot(_))
  out = cards.count(card => card.whereabouts is :out(_))
  spent = cards.count(card => card.whereabouts is :thrown_away(_))
  if spent == 0 { return "{stored} in slots, and {out} out" }
  "{stored} in slots, {out} out, and {spent} thrown away"
}

view GridsScreen() at "/grids" in Shell {
  live cards = await Server.grids.list()
  live by_number = Map.of(@cards, card => (card.number, card))
  live columns = [
    data_table.column("name", "Grid"),
    data_table.column("specimen", "Specimen", cell_class: "wrap"),
    data_table.column("preparation", "Preparation", cell_class: "wrap"),
    data_table.column("place", "Where"),
    data_table.column("mark", "In doubt"),
  ]
  live table = data_table.table(@cards.map(row_for), row => row.name, @columns)
  var is_registering = false

  <title>"Grids · Grid Box Register"</title>
  <header>
    <hgroup>
      <h1>"Grids"</h1>
      <p>{tally(@cards)}</p>
    </hgroup>
    <div class="search"><data_table.Search table={@table} label="Search the grids"/></div>
    <button on.click={@is_registering = true}><Icon name={icons.plus}/>"Register a grid"</button>
  </header>
  <data_table.Table table={@table} label="Grids" empty="No grids have been registered yet.">
    view cell(row, field) {
      card = @by_number.get(row.number) else return
      match field {
        "name" => <a class="grid-link" href="/grids/{row.number}"><code>{row.name}</code></a>
        "specimen" => <a class="grid-link" href="/grids/{row.number}">{row.specimen}</a>
        "place" => <PlaceLink whereabouts={card.whereabouts}/>
        "mark" => <MarkBadge mark={card.mark}/>
        else => <span class="muted">{row.preparation}</span>
      }
    }
  </data_table.Table>
  <data_table.Footer table={@table}/>
  if @is_registering {
    <NewGridDialog slot={none} on.close={@is_registering = false}/>
  }
}
