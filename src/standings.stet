// What the page is told of a doubt's findings. The manager sends that back with each decision, to
// show what she has seen.
import ../share/findings { Outcome }
import ./inspections
import ./records { Doubt, Line }
import ./state { State }

// Where one grid stands in a doubt, which the manager sends with a new finding. `line` says which
// finding she saw. "Wrong" wouldn't, since someone may have withdrawn that and found the same
// again. `put_right` is the latest line to have put the grid right, after which it's another disc.
pub data Standing {
  doubt: Int,
  grid: Int,
  outcome: Outcome = :uninspected,
  line: Line? = none,
  put_right: Line? = none,
}

// The line of each finding that there was when the manager chose to clear a doubt, and how far back
// it went.
pub data Progress { number: Int, findings: List<Line?>, widened_to: Int = 0 }

pub fn outcome(db: State, number: Int, doubt: Doubt, grid: Int) -> Outcome {
  finding = doubt.findings.get(grid) else return :uninspected
  if inspections.is_settled(db, number, doubt, grid) { :settled(finding) } else { :found(finding) }
}

pub fn standing(db: State, number: Int, doubt: Doubt, grid: Int) -> Standing {
  Standing {
    doubt: number,
    grid,
    outcome: outcome(db, number, doubt, grid),
    line: if doubt.findings.has(grid) { inspections.latest_line(db, number, grid) } else { none },
    put_right: db.history.all_with_key(it => it.put_right, grid).keys().last(),
  }
}

pub fn progress(db: State, number: Int, doubt: Doubt) -> Progress {
  findings = doubt.findings.keys().map(grid => inspections.latest_line(db, number, grid))
  Progress { number, findings, widened_to: doubt.widened_to }
}

// Whether the manager has seen all that has been found, and every widening.
pub spec fn is_current(db: State, seen: Progress, doubt: Doubt) -> Bool {
  seen.widened_to == doubt.widened_to
    and seen.findings
      == doubt.findings.keys().map(grid => inspections.latest_line(db, seen.number, grid))
}
