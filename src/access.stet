// Who may do what. The register is shared, so everyone who is signed in may read all of it. Queries
// and mutations get their rows from these functions, and don't test the user themselves.
import calls
import server/backend { Tx, User }
import ./account
import ./ledger { Stamp }
import ./records { Grid, GridBox, Person }
import ./roles
import ./state { State }

pub fn is_manager(user: User) -> Bool { roles.is_manager(user.role) }

// `deed` completes the refusal, as in "clear a doubt".
pub fn check_manager(user: User, deed: Str) {
  if not is_manager(user) {
    fail calls.forbidden("Only the facility manager can {deed}.")
  }
}

pub fn box(db: State, code: Str) -> GridBox {
  db.boxes.get(code) else fail calls.not_found("There's no box with that code.")
}

pub fn may_relabel(db: State, user: User, number: Int) -> Bool {
  is_manager(user) or db.entry(ledger.grid(db, number).first_line).by.id == some(user.id)
}

pub fn grid_to_relabel(db: State, user: User, number: Int) -> Grid {
  if not may_relabel(db, user, number) {
    fail calls.forbidden(
      "Only whoever registered this grid, or the manager, can correct its label."
    )
  }

  ledger.grid(db, number)
}

pub fn person(db: State, user_id: Str) -> Person {
  Person { id: Text(user_id), name: account.name_of(db, user_id) }
}

// Whatever a mutation writes is in its caller's name, at the server's time.
pub fn stamp(db: State, tx: Tx) -> Stamp { Stamp { by: person(db, tx.user_id), at: tx.now } }
