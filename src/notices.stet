// What the screens that list doubts are told: a notice for each open one, and a row for each that's
// cleared. Every screen downloads the notices, so they're kept small.
import server/backend { User }
import ../share/findings { Outcome }
import ./cards { GridCard }
import ./doubt_ledger
import ./ledger
import ./standings
import ./state { State }
import ./summaries { Statement }

// An open doubt, with its grids by number. `findings` leaves out the grids that have none.
pub data Notice {
  key number: Int,
  suspect: Int,
  report: Statement,
  short_list: List<Int>,
  covers_two_outings: Bool,
  added: List<Int>,
  findings: List<(Int, Outcome)>,
}

// The newest doubt is first. `cards` has each grid once, however many of the doubts name it.
pub data Notices { doubts: List<Notice>, cards: Map<Int, GridCard> }

pub data ClearedDoubt { number: Int, grid: Int, specimen: Text, reason: Text, clearance: Statement }

pub fn of_open_doubts(db: State, user: User) -> Notices {
  doubts = db.open_doubts().reversed().map(number => notice(db, number))
  named = Set.of(
    doubts.flat_map(
      it => it.short_list + it.added + [it.suspect] + it.findings.map(found => found.0)
    )
  )
  grids = db.grids.all().keys().filter(grid => named.has(grid))
  Notices { doubts, cards: Map.of(cards.for_grids(db, user, grids), card => (card.number, card)) }
}

fn notice(db: State, number: Int) -> Notice {
  claim if succeeds {
    db.doubts.row(number) is some(saved)
      and result.suspect == saved.grid
      and result.short_list == saved.short_list
      and result.findings.map(it => it.0) == saved.findings.keys()
      and every it in result.findings { it.1.finding() == saved.findings.get(it.0) }
  }

  doubt = doubt_ledger.doubt(db, number)
  Notice {
    number,
    suspect: doubt.grid,
    report: summaries.statement(db, doubt.raised),
    short_list: doubt.short_list,
    covers_two_outings: doubt.covers_two_outings,
    added: summaries.added(db, number, doubt),
    findings: doubt.findings.keys().map(grid => (grid, standings.outcome(db, number, doubt, grid))),
  }
}

// Newest first.
pub fn of_cleared_doubts(db: State) -> List<ClearedDoubt> {
  db.doubts.all().reversed().to_list().filter_map(((number, doubt)) => {
    line = try doubt.cleared
    ClearedDoubt {
      number,
      grid: doubt.grid,
      specimen: ledger.grid(db, doubt.grid).label.specimen,
      reason: summaries.statement(db, doubt.raised).text,
      clearance: summaries.statement(db, line),
    }
  })
}
