// Raising doubts, and what the manager does about them.
import calls { Seen }
import server/backend { Tx, User }
import ../share/findings { Finding }
import ../share/layouts { grid_name }
import ../share/texts { Note }
import ./access
import ./cards { GridCard }
import ./doubt_ledger
import ./inspections
import ./ledger
import ./records { Doubt, Line }
import ./roles { Role }
import ./state { State }

// What someone wrote to raise a doubt, or to clear it.
pub data Statement { by: Text, at: Moment, text: Text }

// What a doubt has found on one grid, and at which line. The manager sends it with a new finding.
// `put_right` is the latest line to have put the grid right, after which it's another disc.
pub data Standing {
  doubt: Int,
  grid: Int,
  finding: Finding?,
  line: Line? = none,
  is_settled: Bool = false,
  put_right: Line? = none,
}

pub data Lead { card: GridCard, standing: Standing }

// A finding that the manager has seen. "Wrong" wouldn't say which, since hers may have been
// withdrawn or settled already, and someone else may have found the same since.
pub data Recorded { doubt: Int, grid: Int, line: Line? }

// What had been found when the manager chose to clear a doubt, and how far back it went.
pub data Progress { number: Int, findings: List<Recorded>, widened_to: Int = 0 }

// Why a doubt wants a grid inspected, other than for being on its short list.
pub type Reason = shared_outing(back: Int) | specimen_on(grid: Int)

// `reach` is the earliest outing that's covered. `added` has the grids that are there only for one
// of `reasons`, and `inspected` has each grid that has a finding. `still_wrong` has those that stay
// marked once the doubt is cleared.
pub data DoubtSummary {
  key number: Int,
  suspect: Lead,
  report: Statement,
  short_list: List<Lead>,
  covers_two_outings: Bool,
  reach: Int,
  added: List<Lead>,
  reasons: Map<Int, List<Reason>>,
  inspected: List<Lead>,
  still_wrong: List<Int>,
  progress: Progress,
  clearance: Statement?,
}

// An open doubt, with its grids by number.
pub data Notice {
  key number: Int,
  suspect: Int,
  report: Statement,
  short_list: List<Int>,
  covers_two_outings: Bool,
  added: List<Int>,
  findings: List<(Int, Finding)>,
  settled: List<Int>,
}

// The newest doubt is first. `cards` has each grid once, however many of the doubts name it.
pub data Notices { doubts: List<Notice>, cards: Map<Int, GridCard> }

pub data ClearedDoubt { number: Int, grid: Int, specimen: Text, reason: Text, clearance: Statement }

export query open(user: User, db: State) -> Notices {
  doubts = db.open_doubts().reversed().map(number => notice(db, number))
  named = Set.of(
    doubts.flat_map(
      it => it.short_list + it.added + [it.suspect] + it.findings.map(found => found.0)
    )
  )
  grids = db.grids.all().keys().filter(grid => named.has(grid))
  Notices { doubts, cards: Map.of(cards.for_grids(db, user, grids), card => (card.number, card)) }
}

// Newest first.
export query cleared(_: User, db: State) -> List<ClearedDoubt> {
  db.doubts.all().reversed().to_list().filter_map(((number, doubt)) => {
    line = try doubt.cleared
    ClearedDoubt {
      number,
      grid: doubt.grid,
      specimen: ledger.grid(db, doubt.grid).label.specimen,
      reason: statement(db, doubt.raised).text,
      clearance: statement(db, line),
    }
  })
}

export query one(user: User, db: State, number: Int) -> DoubtSummary { summary(db, user, number) }

// Returns the new doubt's number.
export mutation raise(edit db: State, edit tx: Tx, grid: Int, reason: Note) -> Int {
  doubt_ledger.raise(edit db, access.stamp(db, tx), grid, reason)
}

export mutation widen(edit db: State, edit tx: Tx, number: Int, back: Int) {
  doubt_ledger.widen(edit db, access.stamp(db, tx), number, back)
}

export mutation inspect(
  user: User,
  edit db: State,
  edit tx: Tx,
  seen: Seen<Standing>,
  finding: Finding,
) {
  // Nobody overrules a finding that they haven't seen.
  claim if succeeds {
    (old db).doubts.row(seen.value.doubt) is some(was)
      and was.findings.get(seen.value.grid) == seen.value.finding
      and seen.value == standing(old db, seen.value.doubt, was, seen.value.grid)
      and db.doubts.row(seen.value.doubt) is some(now)
      and now.findings.get(seen.value.grid) == finding
  }

  access.check_manager(user, "record an inspection")
  (number, grid) = (seen.value.doubt, seen.value.grid)
  doubt = doubt_ledger.open_doubt(db, number)
  current = standing(db, number, doubt, grid)
  message = if current.put_right != seen.value.put_right {
    "{grid_name(grid)} has been put right since you looked. Check its slot, and then try again."
  } else if current.line == seen.value.line {
    "The finding on {grid_name(grid)} has changed since you looked. Check it, and then try again."
  } else {
    finding_changed(doubt, grid)
  }

  seen.check_unchanged(current, message: message)
  doubt_ledger.inspect(edit db, access.stamp(db, tx), number, grid, finding)
}

export mutation withdraw(user: User, edit db: State, edit tx: Tx, seen: Seen<Recorded>) {
  claim if succeeds {
    user.role >= Role.manager.rank()
      and db.doubts.row(seen.value.doubt) is some(now)
      and not now.findings.has(seen.value.grid)
  }

  // Nobody withdraws a finding that they haven't seen.
  claim if succeeds {
    seen.value.line == inspections.latest_line(old db, seen.value.doubt, seen.value.grid)
  }

  access.check_manager(user, "withdraw a finding")
  (number, grid) = (seen.value.doubt, seen.value.grid)
  doubt = doubt_ledger.open_doubt(db, number)
  seen.check_unchanged(recorded(db, number, grid), message: finding_changed(doubt, grid))
  doubt_ledger.withdraw(edit db, access.stamp(db, tx), number, grid)
}

fn finding_changed(doubt: Doubt, grid: Int) -> Text {
  change = if doubt.findings.has(grid) { "been inspected" } else { "had its finding withdrawn" }
  "{grid_name(grid)} has {change} since you looked. Check it, and then try again."
}

export mutation clear(user: User, edit db: State, edit tx: Tx, seen: Seen<Progress>, note: Note) {
  // The rules would all hold if no doubt were ever cleared, so this says exactly when one is.
  spec is_up_to_date = (old db).doubts.row(seen.value.number) is some(was)
    and was.cleared is none
    and is_current(old db, seen.value, was)
  claim if (old db).doubts_have_grids() {
    succeeds == (user.role >= Role.manager.rank() and is_up_to_date)
  }

  claim if succeeds {
    db.doubts.row(seen.value.number)?.cleared is some(line)
      and db.history.row(line)?.deed == some(:cleared(seen.value.number, note))
  }

  claim db.doubts.differs_only_at((old db).doubts, seen.value.number)

  access.check_manager(user, "clear a doubt")
  number = seen.value.number
  current = progress(db, number, doubt_ledger.open_doubt(db, number))
  change = if current.widened_to == seen.value.widened_to {
    "A finding has been made or withdrawn"
  } else {
    "The doubt has been widened"
  }

  seen.check_unchanged(current, message: "{change} since you looked. Check it, and then try again.")
  doubt_ledger.clear(edit db, access.stamp(db, tx), number, note)
}

fn notice(db: State, number: Int) -> Notice {
  claim if succeeds {
    db.doubts.row(number) is some(saved)
      and result.suspect == saved.grid
      and result.short_list == saved.short_list
      and result.findings == saved.findings.entry_list().map(it => (it.key, it.value))
  }

  doubt = doubt_ledger.doubt(db, number)
  Notice {
    number,
    suspect: doubt.grid,
    report: statement(db, doubt.raised),
    short_list: doubt.short_list,
    covers_two_outings: doubt.covers_two_outings,
    added: added(db, number, doubt),
    findings: doubt.findings.map((grid, finding) => (grid, finding)),
    settled: doubt.findings.keys().filter(grid => inspections.is_settled(db, number, doubt, grid)),
  }
}

fn summary(db: State, user: User, number: Int) -> DoubtSummary {
  claim if succeeds {
    db.doubts.row(number) is some(saved)
      and result.suspect.card.number == saved.grid
      and result.short_list.map(lead => lead.card.number) == saved.short_list
      and result.progress.number == number
      and is_current(db, result.progress, saved)
  }

  // The page is sent something to draw for each finding that it will say has been seen.
  claim if succeeds {
    result.inspected.size == result.progress.findings.size and every i in 0..result.inspected.size {
      (seen, lead) = (result.progress.findings[i], result.inspected[i])
      lead.card.number == seen.grid
        and lead.standing.line == seen.line
        and db.doubts.row(number) is some(saved)
        and lead.standing.finding == saved.findings.get(seen.grid)
    }
  }

  doubt = doubt_ledger.doubt(db, number)
  DoubtSummary {
    number,
    suspect: leads(db, user, number, doubt, [doubt.grid])[0],
    report: statement(db, doubt.raised),
    short_list: leads(db, user, number, doubt, doubt.short_list),
    covers_two_outings: doubt.covers_two_outings,
    reach: doubt.reach(),
    added: leads(db, user, number, doubt, added(db, number, doubt)),
    reasons: reasons(db, number, doubt),
    inspected: leads(db, user, number, doubt, doubt.findings.keys()),
    still_wrong: inspections.wrong_grids_in_doubt(db, number, doubt),
    progress: progress(db, number, doubt),
    clearance: doubt.cleared.map(line => statement(db, line)),
  }
}

fn added(db: State, number: Int, doubt: Doubt) -> List<Int> {
  reasons(db, number, doubt)
    .keys()
    .filter(it => it != doubt.grid and not doubt.short_list.has(it))
    .sorted()
}

fn reasons(db: State, number: Int, doubt: Doubt) -> Map<Int, List<Reason>> {
  var found = Map<Int, List<Reason>>()
  for grid, back in doubt.from_widening { found[grid] = [:shared_outing(back)] }
  for grid, named in inspections.namings(db, number, doubt) {
    found.get_or_insert(named, []).push(:specimen_on(grid))
  }

  found
}

fn leads(db: State, user: User, number: Int, doubt: Doubt, grids: [Int]) -> List<Lead> {
  cards.for_grids(db, user, grids)
    .map(card => Lead { card, standing: standing(db, number, doubt, card.number) })
}

pub fn standing(db: State, number: Int, doubt: Doubt, grid: Int) -> Standing {
  Standing {
    doubt: number,
    grid,
    finding: doubt.findings.get(grid),
    line: if doubt.findings.has(grid) { inspections.latest_line(db, number, grid) } else { none },
    is_settled: inspections.is_settled(db, number, doubt, grid),
    put_right: db.history.all_with_key(it => it.put_right, grid).keys().last(),
  }
}

// Whether the manager has seen all that has been found, and every widening.
spec fn is_current(db: State, seen: Progress, doubt: Doubt) -> Bool {
  seen.widened_to == doubt.widened_to
    and seen.findings == doubt.findings.keys().map(grid => Recorded {
      doubt: seen.number,
      grid,
      line: inspections.latest_line(db, seen.number, grid),
    })
}

fn progress(db: State, number: Int, doubt: Doubt) -> Progress {
  findings = doubt.findings.keys().map(grid => recorded(db, number, grid))
  Progress { number, findings, widened_to: doubt.widened_to }
}

fn recorded(db: State, number: Int, grid: Int) -> Recorded {
  Recorded { doubt: number, grid, line: inspections.latest_line(db, number, grid) }
}

fn statement(db: State, line: Line) -> Statement {
  entry = db.entry(line)
  (:doubted(_, text) | :cleared(_, text)) = entry.deed else panic("a doubt's lines are about it")
  Statement { by: entry.by.name, at: entry.at, text }
}
