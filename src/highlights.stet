// Which findings are settled, and so which grids should be highlighted, from NOTES.md. This is only
// for proofs, which hold src/cards.stet and src/inspections.stet to it.
import ../share/findings { Mark }
import ./records { Doubt, Line }
import ./state { State }

// ## What settles a finding

pub spec fn is_finding(db: State, line: Line, doubt: Int, grid: Int) -> Bool {
  db.history.row(line) is some(entry)
    and entry.grid == grid
    and entry.deed is :inspected(number, _)
    and number == doubt
}

// Whether this line settles any earlier finding of wrong about the grid.
pub spec fn settles(db: State, line: Line, grid: Int) -> Bool {
  db.history.row(line) is some(entry) and entry.grid == grid and match entry.deed {
    :put_right(_, _, _) => true
    :relabeled(from, to) => from.specimen != to.specimen and not entry.by_member
    :inspected(other, :right) =>
      db.doubts.row(other) is some(doubt) and doubt.findings.get(grid) == some(:right)
    else => false
  }
}

// Whether such a line follows this doubt's latest finding about the grid, whatever that found.
pub spec fn has_settling_since_finding(db: State, doubt: Int, grid: Int) -> Bool {
  (any line: Line { is_finding(db, line, doubt, grid) }) and any later: Line {
    settles(db, later, grid) and every line: Line {
      if is_finding(db, line, doubt, grid) { line < later }
    }
  }
}

// It may be settled or not.
pub spec fn has_finding_of_wrong(doubt: Doubt, grid: Int) -> Bool {
  doubt.findings.get(grid) is some(finding) and finding != :right
}

// Only a finding of wrong is ever called settled.
pub spec fn is_settled(db: State, number: Int, doubt: Doubt, grid: Int) -> Bool {
  has_finding_of_wrong(doubt, grid) and has_settling_since_finding(db, number, grid)
}

// ## Unsettled findings
// A grid is "wrong in" a doubt, and the doubt is "against" it, while the doubt has an unsettled
// finding of wrong on it. Open and cleared doubts both count, unless the name says "cleared".

pub spec fn is_wrong_in_doubt(db: State, number: Int, doubt: Doubt, grid: Int) -> Bool {
  has_finding_of_wrong(doubt, grid) and not has_settling_since_finding(db, number, grid)
}

pub spec fn is_doubt_against(db: State, number: Int, grid: Int) -> Bool {
  db.doubts.row(number) is some(doubt) and is_wrong_in_doubt(db, number, doubt, grid)
}

pub spec fn is_cleared_doubt_against(db: State, number: Int, grid: Int) -> Bool {
  db.doubts.row(number) is some(doubt)
    and doubt.cleared is not none
    and is_wrong_in_doubt(db, number, doubt, grid)
}

pub spec fn is_wrong_in_any_doubt(db: State, grid: Int) -> Bool {
  any number: Int { is_doubt_against(db, number, grid) }
}

pub spec fn is_wrong_in_any_cleared_doubt(db: State, grid: Int) -> Bool {
  any number: Int { is_cleared_doubt_against(db, number, grid) }
}

// Whether a doubt has an unsettled finding that `grid` carries the specimen of `named`.
pub spec fn names(db: State, number: Int, doubt: Doubt, grid: Int, named: Int) -> Bool {
  doubt.findings.get(grid) == some(:specimen_of(named))
    and not has_settling_since_finding(db, number, grid)
}

// Whether every finding of wrong that was unsettled still is.
pub spec fn keeps_findings(before: State, after: State) -> Bool {
  every number: Int {
    every grid: Int {
      if is_doubt_against(before, number, grid) { is_doubt_against(after, number, grid) }
    }
  }
}

// A change that touches no finding and adds no settling line, such as a widening, settles nothing.
pub proof fn only_a_line_settles(before: State, after: State) {
  spec has_same_lines = every line: Line {
    every grid: Int {
      settles(after, line, grid) == settles(before, line, grid) and every number: Int {
        is_finding(after, line, number, grid) == is_finding(before, line, number, grid)
      }
    }
  }

  spec has_same_findings = every number: Int {
    if before.doubts.row(number) is some(was) {
      after.doubts.row(number) is some(now) and identical(now.findings, was.findings)
    }
  }

  claim if has_same_lines and has_same_findings { keeps_findings(before, after) }
}

// ## Marks

// Whether an open doubt gives a grid this mark.
pub spec fn gives(db: State, number: Int, doubt: Doubt, grid: Int, mark: Mark) -> Bool {
  doubt.cleared is none and match mark {
    :suspect => grid == doubt.grid
    :wrong => is_wrong_in_doubt(db, number, doubt, grid)
    :to_inspect => is_to_inspect(db, number, doubt, grid)
    :unmarked => false
  }
}

pub spec fn is_to_inspect(db: State, number: Int, doubt: Doubt, grid: Int) -> Bool {
  ((doubt.short_list.has(grid) or doubt.from_widening.has(grid))
      and doubt.findings.get(grid) is none)
    or any other: Int { names(db, number, doubt, other, grid) }
}

pub spec fn is_given(db: State, grid: Int, mark: Mark) -> Bool {
  (mark is :wrong and is_wrong_in_any_cleared_doubt(db, grid)) or any number: Int {
    db.doubts.row(number) is some(doubt) and gives(db, number, doubt, grid, mark)
  }
}

// The most serious mark that any doubt gives it. The order is spelled out, since the code takes it
// from the order of Mark's rows.
pub spec fn mark_of(db: State, grid: Int) -> Mark {
  if is_given(db, grid, :suspect) { return :suspect }
  if is_given(db, grid, :wrong) { return :wrong }
  if is_given(db, grid, :to_inspect) { :to_inspect } else { :unmarked }
}
