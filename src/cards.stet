// What the page is told about a grid, wherever it shows one.
import server/backend { User }
import ../share/findings { Mark }
import ../share/layouts { Slot }
import ../share/texts { Label }
import ./access
import ./doubt_ledger
import ./ledger
import ./records { Line, Person, Place }
import ./state { State }

// `from` is the slot that it came out of, which a newly registered grid doesn't have.
pub data Loan { holder: Text, is_mine: Bool, since: Moment, from: Slot? }

pub type Whereabouts = in_slot(slot: Slot) | out(loan: Loan)

pub data GridCard { key number: Int, label: Label, whereabouts: Whereabouts, mark: Mark }

pub fn for_grids(db: State, user: User, numbers: [Int]) -> List<GridCard> {
  viewer = access.person(db, user.id)
  marked = marks(db)
  numbers.map(number => {
    grid = ledger.grid(db, number)
    GridCard {
      number,
      label: grid.label,
      whereabouts: whereabouts(db, viewer, grid.place),
      mark: marked.get(number) else :unmarked,
    }
  })
}

pub fn for_grid(db: State, user: User, number: Int) -> GridCard { for_grids(db, user, [number])[0] }

pub fn whereabouts(db: State, viewer: Person, place: Place) -> Whereabouts {
  match place {
    :in_slot(slot) => :in_slot(slot)
    :out(holder, since) => {
      start = db.entry(since)
      :out(Loan {
        holder: holder.name,
        is_mine: holder == viewer,
        since: start.at,
        from: start.deed.slot(),
      })
    }
  }
}

// The most serious mark that the open doubts give to each grid.
pub fn marks(db: State) -> Map<Int, Mark> {
  var marked = Map<Int, Mark>()
  for number in db.open_doubts() {
    doubt = doubt_ledger.doubt(db, number)
    add_mark(edit marked, doubt.grid, :suspect)
    for grid in doubt.short_list {
      if not doubt.findings.has(grid) { add_mark(edit marked, grid, :to_inspect) }
    }

    for grid, finding in doubt.findings {
      if finding is :wrong { add_mark(edit marked, grid, :wrong) }
    }
  }

  marked
}

fn add_mark(edit marked: Map<Int, Mark>, grid: Int, mark: Mark) {
  if Int(mark) > Int(marked.get(grid) else :unmarked) { marked[grid] = mark }
}
