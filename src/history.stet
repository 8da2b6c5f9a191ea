// The history, in words: of a slot, of a grid, or of the whole register.
import fields
import text_search
import extra/data_table { Query, ServerPage }
import server/backend { User }
import ../share/findings { outing_in_words }
import ../share/layouts { grid_name, Slot }
import ./ledger
import ./records { Entry, Line, Place }
import ./state { State }

// `deed` follows the person's name, as in "took G-002 out of A2". `remark` is what they wrote, if
// anything, and `specimen` is what the grid is labeled now.
pub data Happening {
  key line: Int,
  at: Moment,
  by: Text,
  deed: Text,
  remark: Text,
  grid: Int,
  specimen: Text,
}

pub Happening is fields.Fields

// The newest few, out of `total`.
pub data Latest { happenings: List<Happening>, total: Int }

const latest_count = 4

export query of_slot(_: User, db: State, slot: Slot) -> Latest {
  lines = lines_of_slot(db, slot).reversed()
  newest = lines[..min(lines.size, latest_count)]
  Latest { happenings: newest.map(line => happening(db, line)), total: lines.size }
}

// One page of the whole history, or of one slot's.
export query search(_: User, db: State, slot: Slot?, query: Query) -> ServerPage<Happening> {
  var lines = if slot is some(one) { lines_of_slot(db, one) } else { db.history.all().keys() }
  words = query.search_words()
  if not words.is_empty() { lines.retain(line => mentions(happening(db, line), words)) }
  if query.order("-line").is_descending { lines.reverse() }
  page = query.page_of(lines)
  ServerPage {
    rows: page.rows.map(line => happening(db, line)),
    total: page.total,
    query: page.query,
  }
}

// Newest first.
pub fn of_grid(db: State, number: Int) -> List<Happening> {
  db.history.all_with_key(it => it.grid, number).reversed().keys().map(line => happening(db, line))
}

fn lines_of_slot(db: State, slot: Slot) -> List<Line> {
  // A slot's history misses no move or putting right into it or out of it, and has nothing else.
  // The rules let no grid move straight from one slot to another.
  claim every line: Line {
    match db.history.row(line)?.deed {
      some(:moved(:in_slot(_), :in_slot(_))) => true
      some(:moved(from, to)) => result.has(line) == (from == :in_slot(slot) or to == :in_slot(slot))
      some(:put_right(_, from, to)) => result.has(line) == (from == slot or to == slot)
      else => not result.has(line)
    }
  }

  claim every i in 1..result.size { result[i - 1] < result[i] }

  db.history.all_with_key(it => it.slot, (slot.box, slot.number)).keys()
}

fn mentions(told: Happening, words: [Text]) -> Bool {
  text = text_search.fold("{told.by} {told.deed} {told.remark} {told.specimen}")
  words.all(word => text.contains(word))
}

fn happening(db: State, line: Line) -> Happening {
  entry = db.entry(line)
  (deed, remark) = in_words(entry)
  specimen = ledger.grid(db, entry.grid).label.specimen
  Happening { line, at: entry.at, by: entry.by.name, deed, remark, grid: entry.grid, specimen }
}

// Returns the deed, and the remark that goes with it.
fn in_words(entry: Entry) -> (Text, Text) {
  grid = grid_name(entry.grid)
  match entry.deed {
    :registered(label) => ("registered {grid}", label.in_full())
    :moved(from, to) => (move_in_words(grid, from, to), "")
    :relabeled(from, to) => ("relabeled {grid}", "From “{from.in_full()}” to “{to.in_full()}”")
    :put_right(doubt, from, to) => (
      "put {grid} right, recording it in {to.name()} in place of {from.name()}, in doubt {doubt}",
      "",
    )
    :threw_away(_, reason) => ("threw {grid} away", reason)
    :noted(note) => ("added a note to {grid}", note)
    :doubted(doubt, reason) => ("reported {grid} as suspect, in doubt {doubt}", reason)
    :inspected(doubt, finding) => ("found {finding.in_words()} on {grid}, in doubt {doubt}", "")
    :withdrew(doubt, finding) =>
      ("withdrew the finding of {finding.in_words()} on {grid}, in doubt {doubt}", "")
    :widened(doubt, back) => ("widened doubt {doubt}, about {grid}, to {outing_in_words(back)}", "")
    :cleared(doubt, note) => ("cleared doubt {doubt}, about {grid}", note)
  }
}

fn move_in_words(grid: Str, from: Place, to: Place) -> Text {
  match (from, to) {
    (_, :in_slot(slot)) => "put {grid} in {slot.name()}"
    (:in_slot(slot), _) => "took {grid} out of {slot.name()}"
    (:out(holder, _), _) => "took {grid} over from {holder.name}"
    (:thrown_away(_), _) => panic("a grid that's been thrown away never moves again")
  }
}
