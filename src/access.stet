// Who may do what. The register is shared, so everyone who is signed in may read all of it. Queries
// and mutations get their rows from these functions, and don't test the user themselves.
import calls
import server/backend { User }
import ./records { GridBox }
import ./roles
import ./state { State }

pub fn is_manager(user: User) -> Bool { roles.is_manager(user.role) }

// `deed` completes the refusal, as in "clear a doubt".
pub fn check_manager(user: User, deed: Str) {
  if not is_manager(user) {
    fail calls.forbidden("Only the facility manager can {deed}.")
  }
}

pub fn box(db: State, code: Str) -> GridBox {
  db.boxes.get(code) else fail calls.not_found("There's no box with that code.")
}
