// Registering grids, taking them out and putting them back.
import calls { Seen }
import server/backend { Tx, User }
import ../share/layouts { grid_name, Slot }
import ../share/texts { Label }
import ./access
import ./cards { GridCard, Whereabouts }
import ./ledger
import ./state { State }

// Where someone saw a grid when they chose to take it.
pub data Sighting { number: Int, whereabouts: Whereabouts }

// The grids that are with people, beginning with the one that has been out longest.
export query grids_out(user: User, db: State) -> List<GridCard> {
  claim if succeeds { cards.are_marked_right(db, result) }

  cards.for_grids(db, user, db.grids.all_by(it => it.out).keys())
}

// Returns the new grid's number. Without a slot, it stays with the caller.
export mutation register(edit db: State, edit tx: Tx, slot: Slot?, label: Label) -> Int {
  stamp = access.stamp(db, tx)
  number = ledger.register(edit db, stamp, label)
  if slot is some(empty) { ledger.put_back(edit db, stamp, number, empty) }
  number
}

// People pick a grid by where it is. If it has moved since their screen was drawn, then the disc in
// their tweezers isn't the one that they'd be recording.
export mutation take_out(edit db: State, edit tx: Tx, seen: Seen<Sighting>) {
  (stamp, number) = (access.stamp(db, tx), seen.value.number)
  place = ledger.grid(db, number).place
  seen.check_unchanged(
    Sighting { number, whereabouts: cards.whereabouts(db, stamp.by, place) },
    message: "{grid_name(number)} has moved since you looked. {ledger.whereabouts(place)}",
  )

  ledger.take_out(edit db, stamp, number)
}

export mutation put_back(edit db: State, edit tx: Tx, number: Int, slot: Slot) {
  ledger.put_back(edit db, access.stamp(db, tx), number, slot)
}
