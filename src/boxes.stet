// The boxes, which the manager sets up.
import calls { Edit }
import server/backend { User }
import ../share/layouts { BoxCode, BoxKind }
import ../share/texts { Detail, Title }
import ./access
import ./records { GridBox }
import ./state { State }

pub data Lid { name: Title, location: Detail }
pub data BoxSummary { key code: Text, kind: BoxKind, lid: Lid }

fn lid_of(box: GridBox) -> Lid { Lid { name: box.name, location: box.location } }

export query list(_: User, db: State) -> List<BoxSummary> {
  db.boxes.all().map(row => {
    box = row.value()
    BoxSummary { code: row.key(), kind: box.kind, lid: lid_of(box) }
  })
}

export mutation add(user: User, edit db: State, code: BoxCode, kind: BoxKind, lid: Lid) {
  access.check_manager(user, "add a box")
  if db.boxes.has(code) {
    fail calls.invalid("There's already a box {code}.", field: "code")
  }

  db.boxes.insert(code, GridBox { kind, name: lid.name, location: lid.location })
}

export mutation describe(user: User, edit db: State, code: Text, change: Edit<Lid>) -> Lid {
  access.check_manager(user, "edit a box")
  box = access.box(db, code)
  lid = change.over(lid_of(box))
  db.boxes.put(code, GridBox { kind: box.kind, name: lid.name, location: lid.location })
  lid
}
