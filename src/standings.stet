// What the page is told of a doubt's findings. The manager sends that back with each decision, to
// show what she has seen.
import ../share/findings { Finding }
import ./inspections
import ./records { Doubt, Line }
import ./state { State }

// What a doubt has found on one grid, if anything. The manager sends it with a new finding.
// `line` says which finding it is, as "wrong" wouldn't, since someone else may have withdrawn hers
// and found the same since. `put_right` is the latest line to have put the grid right, after which
// it's another disc.
pub data Standing {
  doubt: Int,
  grid: Int,
  finding: Finding?,
  line: Line? = none,
  is_settled: Bool = false,
  put_right: Line? = none,
}

// The line of each finding that there was when the manager chose to clear a doubt, and how far back
// it went.
pub data Progress { number: Int, findings: List<Line?>, widened_to: Int = 0 }

pub fn standing(db: State, number: Int, doubt: Doubt, grid: Int) -> Standing {
  Standing {
    doubt: number,
    grid,
    finding: doubt.findings.get(grid),
    line: if doubt.findings.has(grid) { inspections.latest_line(db, number, grid) } else { none },
    is_settled: inspections.is_settled(db, number, doubt, grid),
    put_right: db.history.all_with_key(it => it.put_right, grid).keys().last(),
  }
}

pub fn progress(db: State, number: Int, doubt: Doubt) -> Progress {
  findings = doubt.findings.keys().map(grid => inspections.latest_line(db, number, grid))
  Progress { number, findings, widened_to: doubt.widened_to }
}

// Whether the manager has seen all that has been found, and every widening.
pub spec fn is_current(db: State, seen: Progress, doubt: Doubt) -> Bool {
  seen.widened_to == doubt.widened_to
    and seen.findings
      == doubt.findings.keys().map(grid => inspections.latest_line(db, seen.number, grid))
}
