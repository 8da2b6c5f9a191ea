// Registering grids, taking them out, putting them back and throwing them away.
import calls { Seen }
import server/backend { Tx, User }
import ../share/layouts { grid_name, Slot }
import ../share/texts { Label, Note }
import ./access
import ./cards { GridCard, Sighting }
import ./ledger
import ./state { State }
import ./words

// The grids that are with people, beginning with the one that has been out longest.
export query grids_out(user: User, db: State) -> List<GridCard> {
  claim if succeeds { cards.are_marked_right(db, result) }

  cards.for_grids(db, user, db.grids.all_by(it => it.out).keys())
}

// Returns the new grid's number. Without a slot, it stays with the caller.
export mutation register(edit db: State, edit tx: Tx, slot: Slot?, label: Label) -> Int {
  words.check_title(label.specimen, "specimen")
  stamp = access.stamp(db, tx)
  number = ledger.register(edit db, stamp, label)
  if slot is some(empty) { ledger.put_back(edit db, stamp, number, empty) }
  number
}

export mutation take_out(edit db: State, edit tx: Tx, seen: Seen<Sighting>) {
  claim if succeeds { is_current(old db, seen.value) }

  ledger.take_out(edit db, access.stamp(db, tx), unchanged_grid(db, seen))
}

export mutation put_back(edit db: State, edit tx: Tx, seen: Seen<Sighting>, slot: Slot) {
  claim if succeeds {
    is_current(old db, seen.value)
      and db.grids.row(seen.value.number)?.place == some(:in_slot(slot))
  }

  ledger.put_back(edit db, access.stamp(db, tx), unchanged_grid(db, seen), slot)
}

export mutation throw_away(edit db: State, edit tx: Tx, seen: Seen<Sighting>, reason: Note) {
  claim if succeeds { is_current(old db, seen.value) }

  // Nobody loses a grid that's safe in its slot, or that a colleague is working on.
  claim every number: Int {
    identical(db.grids.row(number), (old db).grids.row(number))
      or (number == seen.value.number
        and (old db).grids.row(number)?.place is some(:out(holder, _))
        and holder.id == some(tx.user_id))
  }

  ledger.throw_away(edit db, access.stamp(db, tx), unchanged_grid(db, seen), reason)
}

spec fn is_current(db: State, seen: Sighting) -> Bool {
  db.grids.row(seen.number)?.last_line == some(seen.last_line)
}

// People pick a grid by where it is. If it has moved since their screen was drawn, then the disc in
// their tweezers may not be the one that they'd be recording, or their call has been overtaken.
fn unchanged_grid(db: State, seen: Seen<Sighting>) -> Int {
  number = seen.value.number
  grid = ledger.grid(db, number)
  change = "{grid_name(number)} has been moved or relabeled since you looked."
  seen.check_unchanged(
    Sighting { number, last_line: grid.last_line },
    message: "{change} {ledger.whereabouts(grid.place)}",
  )

  number
}
