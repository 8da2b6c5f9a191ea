// What the page is told about a grid, wherever it shows one.
import server/backend { User }
import ../share/layouts { Slot }
import ../share/texts { Label }
import ./access
import ./ledger
import ./records { Line, Person, Place }
import ./state { State }

// `from` is the slot that it came out of, which a newly registered grid doesn't have.
pub data Loan { holder: Text, is_mine: Bool, since: Moment, from: Slot? }

pub type Whereabouts = in_slot(slot: Slot) | out(loan: Loan)

pub data GridCard { key number: Int, label: Label, whereabouts: Whereabouts }

pub fn for_grids(db: State, user: User, numbers: [Int]) -> List<GridCard> {
  viewer = access.person(db, user.id)
  numbers.map(number => {
    grid = ledger.grid(db, number)
    GridCard { number, label: grid.label, whereabouts: whereabouts(db, viewer, grid.place) }
  })
}

pub fn for_grid(db: State, user: User, number: Int) -> GridCard { for_grids(db, user, [number])[0] }

pub fn whereabouts(db: State, viewer: Person, place: Place) -> Whereabouts {
  match place {
    :in_slot(slot) => :in_slot(slot)
    :out(holder, since) => {
      start = db.entry(since)
      :out(Loan {
        holder: holder.name,
        is_mine: holder == viewer,
        since: start.at,
        from: start.deed.slot(),
      })
    }
  }
}
