// Where a doubt's findings are in the history, and which have been settled since.
import ./highlights { is_finding }
import ./records { Doubt, Entry, Line }
import ./state { State }

// The line of the latest finding about a grid in this doubt, even if that has been withdrawn.
pub fn latest_line(db: State, doubt: Int, grid: Int) -> Line? {
  claim if result is some(latest) { is_finding(db, latest, doubt, grid) }
  claim every line: Line {
    if is_finding(db, line, doubt, grid) { result is some(latest) and line <= latest }
  }

  db.history.all_with_key(it => it.finding, (doubt, grid)).keys().last()
}

// ## What settles a finding

// Whether this is the kind of line that settles the earlier findings of wrong on its grid. The
// history's index `settling` has just these lines.
pub fn can_settle(entry: Entry) -> Bool {
  match entry.deed {
    :put_right(_, _, _) => true
    :relabeled(from, to) => from.specimen != to.specimen and not entry.by_member
    :inspected(_, finding) => finding is :right
    else => false
  }
}

// Whether a line settles them now. A finding of right no longer does once it has been changed or
// withdrawn, but no other line can be taken back.
fn settles(db: State, line: Line) -> Bool {
  entry = db.history.get(line) else return false
  if not can_settle(entry) { return false }
  :inspected(number, finding) = entry.deed else return true
  db.doubts.get(number) is some(doubt) and doubt.findings.get(entry.grid) == finding
}

// The latest line that settles a grid's findings of wrong.
fn last_settling(db: State, grid: Int) -> Line? {
  claim if result is some(last) { highlights.settles(db, last, grid) }
  claim every line: Line {
    if highlights.settles(db, line, grid) { result is some(last) and line <= last }
  }

  lines = db.history.all_with_key(it => it.settling, grid).keys()
  prove every line in lines { highlights.settles(db, line, grid) == settles(db, line) }
  prove every line: Line {
    if highlights.settles(db, line, grid) { lines.has(line) }
  }

  lines.last_where(line => settles(db, line))
}

// Whether a grid's finding in this doubt is one of wrong that has since been settled.
pub fn is_settled(db: State, number: Int, doubt: Doubt, grid: Int) -> Bool {
  claim result == highlights.is_settled(db, number, doubt, grid)

  if doubt.findings.get(grid) is (none | some(:right)) { return false }
  settling = last_settling(db, grid) else return false
  latest_line(db, number, grid) is some(found) and found < settling
}

// ## Unsettled findings
// A grid is "wrong in" a doubt, and the doubt is "against" it, while the doubt has an unsettled
// finding of wrong on it. Open and cleared doubts both count, unless the name says "cleared".

fn is_wrong_in_doubt(db: State, number: Int, doubt: Doubt, grid: Int) -> Bool {
  doubt.findings.get(grid) is some(:wrong | :specimen_of(_))
    and not is_settled(db, number, doubt, grid)
}

pub fn wrong_grids_in_doubt(db: State, number: Int, doubt: Doubt) -> List<Int> {
  claim every grid: Int {
    result.has(grid) == highlights.is_wrong_in_doubt(db, number, doubt, grid)
  }

  doubt.findings.keys().filter(grid => is_wrong_in_doubt(db, number, doubt, grid))
}

// A grid that's wrong in several is here for each.
pub fn wrong_grids_in_cleared_doubts(db: State) -> List<Int> {
  claim every grid: Int {
    result.has(grid) == highlights.is_wrong_in_any_cleared_doubt(db, grid)
  }

  var grids = List<Int>()
  doubts = cleared_with_wrong(db)
  for done, (number, doubt) in doubts {
    invariant every grid: Int {
      grids.has(grid)
        == any pair in doubts[..done] { highlights.is_cleared_doubt_against(db, pair.0, grid) }
    }

    grids.append(wrong_grids_in_doubt(db, number, doubt))
  }

  grids
}

// Oldest first.
pub fn all_doubts_against(db: State, grid: Int) -> List<Int> {
  claim every number: Int {
    result.has(number) == highlights.is_doubt_against(db, number, grid)
  }

  open = db.open_doubts().filter(number => {
    db.doubts.get(number) is some(doubt) and is_wrong_in_doubt(db, number, doubt, grid)
  })

  (open + cleared_doubts_against(db, grid)).sorted()
}

// Oldest first.
pub fn cleared_doubts_against(db: State, grid: Int) -> List<Int> {
  claim every number: Int {
    result.has(number) == highlights.is_cleared_doubt_against(db, number, grid)
  }

  cleared_with_wrong(db)
    .filter(((number, doubt)) => wrong_grids_in_doubt(db, number, doubt).has(grid))
    .map(it => it.0)
}

fn cleared_with_wrong(db: State) -> List<(Int, Doubt)> {
  claim every pair in result {
    db.doubts.row(pair.0) is some(doubt) and identical(doubt, pair.1) and doubt.cleared is not none
  }

  claim every number: Int {
    every grid: Int {
      if highlights.is_cleared_doubt_against(db, number, grid) {
        result.any(pair => pair.0 == number)
      }
    }
  }

  db.doubts.all_by(it => it.cleared_with_wrong).to_list()
}

// For each grid whose unsettled finding names another, that other.
pub fn namings(db: State, number: Int, doubt: Doubt) -> Map<Int, Int> {
  claim every grid: Int {
    every named: Int {
      (result.get(grid) == named) == highlights.names(db, number, doubt, grid, named)
    }
  }

  var found = Map<Int, Int>()
  for grid, finding in doubt.findings {
    invariant every done: Int {
      every named: Int {
        (found.get(done) == named)
          == (not _rest.has(done) and highlights.names(db, number, doubt, done, named))
      }
    }

    if finding is :specimen_of(named) and not is_settled(db, number, doubt, grid) {
      found[grid] = named
    }
  }

  found
}

// The grids that a doubt wants inspected, while it's open.
pub fn to_inspect(db: State, number: Int, doubt: Doubt) -> List<Int> {
  claim every grid: Int {
    result.has(grid) == highlights.is_to_inspect(db, number, doubt, grid)
  }

  uninspected =
    (doubt.short_list + doubt.from_widening.keys()).filter(grid => not doubt.findings.has(grid))
  uninspected + namings(db, number, doubt).values()
}
