// What a doubt's own page is told about it, apart from its evidence and its rings.
import server/backend { User }
import ./cards { GridCard }
import ./doubt_ledger
import ./inspections
import ./records { Doubt, Line }
import ./standings { Progress, Standing }
import ./state { State }

// What someone wrote to raise a doubt, or to clear it.
pub data Statement { by: Text, at: Moment, text: Text }

pub data Lead { card: GridCard, standing: Standing }

// Why a doubt wants a grid inspected, other than for being on its short list.
pub type Reason = shared_outing(back: Int) | specimen_on(grid: Int)

// `reach` is the earliest outing that's covered. `added` has the grids that are there only for one
// of `reasons`, and `inspected` has each grid that has a finding. `still_wrong` has those that stay
// marked once the doubt is cleared.
pub data DoubtSummary {
  key number: Int,
  suspect: Lead,
  report: Statement,
  short_list: List<Lead>,
  covers_two_outings: Bool,
  reach: Int,
  added: List<Lead>,
  reasons: Map<Int, List<Reason>>,
  inspected: List<Lead>,
  still_wrong: List<Int>,
  progress: Progress,
  clearance: Statement?,
}

pub fn of_doubt(db: State, user: User, number: Int) -> DoubtSummary {
  claim if succeeds {
    db.doubts.row(number) is some(saved)
      and result.suspect.card.number == saved.grid
      and result.short_list.map(lead => lead.card.number) == saved.short_list
      and result.progress.number == number
      and standings.is_current(db, result.progress, saved)
  }

  // The page is sent something to draw for each finding that it will say has been seen.
  claim if succeeds {
    db.doubts.row(number) is some(saved)
      and result.inspected.map(lead => lead.card.number) == saved.findings.keys()
      and result.inspected.map(lead => lead.standing.line) == result.progress.findings
      and every lead in result.inspected {
        lead.standing.outcome.finding() == saved.findings.get(lead.card.number)
      }
  }

  doubt = doubt_ledger.doubt(db, number)
  DoubtSummary {
    number,
    suspect: leads(db, user, number, doubt, [doubt.grid])[0],
    report: statement(db, doubt.raised),
    short_list: leads(db, user, number, doubt, doubt.short_list),
    covers_two_outings: doubt.covers_two_outings,
    reach: doubt.reach(),
    added: leads(db, user, number, doubt, added(db, number, doubt)),
    reasons: reasons(db, number, doubt),
    inspected: leads(db, user, number, doubt, doubt.findings.keys()),
    still_wrong: inspections.wrong_grids_in_doubt(db, number, doubt),
    progress: standings.progress(db, number, doubt),
    clearance: doubt.cleared.map(line => statement(db, line)),
  }
}

// The grids that a widening or an unsettled finding has brought in, in order of their numbers.
pub fn added(db: State, number: Int, doubt: Doubt) -> List<Int> {
  reasons(db, number, doubt)
    .keys()
    .filter(it => it != doubt.grid and not doubt.short_list.has(it))
    .sorted()
}

fn reasons(db: State, number: Int, doubt: Doubt) -> Map<Int, List<Reason>> {
  var found = Map<Int, List<Reason>>()
  for grid, back in doubt.from_widening { found[grid] = [:shared_outing(back)] }
  for grid, named in inspections.namings(db, number, doubt) {
    found.get_or_insert(named, []).push(:specimen_on(grid))
  }

  found
}

fn leads(db: State, user: User, number: Int, doubt: Doubt, grids: [Int]) -> List<Lead> {
  cards.for_grids(db, user, grids)
    .map(card => Lead { card, standing: standings.standing(db, number, doubt, card.number) })
}

pub fn statement(db: State, line: Line) -> Statement {
  entry = db.entry(line)
  (:doubted(_, text) | :cleared(_, text)) = entry.deed else panic("a doubt's lines are about it")
  Statement { by: entry.by.name, at: entry.at, text }
}
