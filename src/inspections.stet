// Where a doubt's findings are in the history.
import ./records { Line }
import ./state { State }

pub spec fn is_finding(db: State, line: Line, doubt: Int, grid: Int) -> Bool {
  db.history.row(line) is some(entry)
    and entry.grid == grid
    and entry.deed is :inspected(number, _)
    and number == doubt
}

// The line of the latest finding about a grid in this doubt, even if that has been withdrawn.
pub fn latest_line(db: State, doubt: Int, grid: Int) -> Line? {
  claim if result is some(latest) { is_finding(db, latest, doubt, grid) }
  claim every line: Line {
    if is_finding(db, line, doubt, grid) { result is some(latest) and line <= latest }
  }

  db.history.all_with_key(it => it.finding, (doubt, grid)).keys().last()
}
