// The boxes, which the manager sets up.
import calls { Edit }
import server/backend { User }
import ../share/findings { Mark }
import ../share/layouts { BoxCode, BoxKind, Slot }
import ../share/texts { Detail, Title }
import ./access
import ./cards { GridCard }
import ./records { GridBox }
import ./state { State }
import ./words

pub data Lid { name: Title, location: Detail }
pub data BoxSummary { key code: Text, kind: BoxKind, lid: Lid, grids: List<Int>, in_doubt: Int }
pub data OpenBox { box: BoxSummary, contents: List<GridCard> }

fn lid_of(box: GridBox) -> Lid { Lid { name: box.name, location: box.location } }

fn summary(db: State, code: Str, box: GridBox, marks: Map<Int, Mark>) -> BoxSummary {
  grids = grids_in(db, code, box.kind)
  BoxSummary {
    code,
    kind: box.kind,
    lid: lid_of(box),
    grids,
    in_doubt: grids.count(it => marks.has(it)),
  }
}

export query list(_: User, db: State) -> List<BoxSummary> {
  marks = cards.marks(db)
  db.boxes.all().map(row => summary(db, row.key(), row.value(), marks))
}

// Gives the first box if `code` is blank, or none if there are no boxes yet.
export query open(user: User, db: State, code: Text) -> OpenBox? {
  claim if succeeds and result is some(opened) { cards.are_marked_right(db, opened.contents) }

  chosen = if code.is_empty() { try db.boxes.all().limit(1).keys().first() } else { code }
  box = summary(db, chosen, access.box(db, chosen), cards.marks(db))
  OpenBox { box, contents: cards.for_grids(db, user, box.grids) }
}

fn grids_in(db: State, box: Str, kind: BoxKind) -> List<Int> {
  List
    .filled_by(kind.slot_count, i => i + 1)
    .filter_map(number => db.occupant(Slot { box, number }))
}

export mutation add(user: User, edit db: State, code: BoxCode, kind: BoxKind, lid: Lid) {
  access.check_manager(user, "add a box")
  words.check_title(lid.name, "name")
  if db.boxes.has(code) {
    fail calls.invalid("There's already a box {code}.", field: "code")
  }

  db.boxes.insert(code, GridBox { kind, name: lid.name, location: lid.location })
}

export mutation describe(user: User, edit db: State, code: Text, change: Edit<Lid>) -> Lid {
  access.check_manager(user, "edit a box")
  box = access.box(db, code)
  lid = change.over(lid_of(box))
  words.check_title(lid.name, "name")
  db.boxes.put(code, GridBox { kind: box.kind, name: lid.name, location: lid.location })
  lid
}
