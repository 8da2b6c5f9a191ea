// Who may do what. The register is shared, so everyone who is signed in may read all of it. Queries
// and mutations get their rows from these functions, and don't test the user themselves.
import calls
import server/backend { Tx, User }
import ../share/layouts { grid_name }
import ./account
import ./highlights
import ./inspections
import ./ledger { Stamp }
import ./records { Grid, GridBox, Person }
import ./roles { Role }
import ./state { State }

pub fn is_manager(user: User) -> Bool { roles.is_manager(user.role) }

// `deed` completes the refusal, as in "clear a doubt".
pub fn check_manager(user: User, deed: Str) {
  if not is_manager(user) {
    fail calls.forbidden("Only the facility manager can {deed}.")
  }
}

pub fn box(db: State, code: Str) -> GridBox {
  db.boxes.get(code) else fail calls.not_found("There's no box with that code.")
}

pub fn may_relabel(db: State, user: User, number: Int) -> Bool {
  is_manager(user) or db.entry(ledger.grid(db, number).first_line).by.id == some(user.id)
}

pub fn grid_to_relabel(db: State, user: User, number: Int) -> Grid {
  if not may_relabel(db, user, number) {
    fail calls.forbidden(
      "Only whoever registered this grid, or the manager, can correct its label."
    )
  }

  ledger.grid(db, number)
}

// What comes of a new name for a grid's specimen, from someone who may correct its label.
pub type Renaming = accepted | settles_finding | refused

pub fn renaming(db: State, user: User, number: Int) -> Renaming {
  claim result
    == if not highlights.is_wrong_in_any_doubt(db, number) {
      :accepted
    } else if user.role >= Role.manager.rank() {
      :settles_finding
    } else {
      :refused
    }

  if inspections.all_doubts_against(db, number).is_empty() { return :accepted }
  if is_manager(user) { :settles_finding } else { :refused }
}

pub fn check_may_rename(db: State, user: User, number: Int) {
  if renaming(db, user, number) is :refused {
    found = "{grid_name(number)} has been found with the wrong specimen"
    fail calls.forbidden("{found}, so only a manager can change its specimen's name.")
  }
}

pub fn person(db: State, user_id: Str) -> Person {
  Person { id: Text(user_id), name: account.name_of(db, user_id) }
}

// Whatever a mutation writes is in its caller's name, at the server's time.
pub fn stamp(db: State, tx: Tx) -> Stamp {
  Stamp { by: person(db, tx.user_id), at: tx.now, by_member: not roles.is_manager(tx.role) }
}
