// Where a doubt's findings are in the history, and which labels have been corrected since.
import ./highlights { is_finding }
import ./records { Doubt, Line }
import ./state { State }

// The line of the latest finding about a grid in this doubt, even if that has been withdrawn.
pub fn latest_line(db: State, doubt: Int, grid: Int) -> Line? {
  claim if result is some(latest) { is_finding(db, latest, doubt, grid) }
  claim every line: Line {
    if is_finding(db, line, doubt, grid) { result is some(latest) and line <= latest }
  }

  db.history.all_with_key(it => it.finding, (doubt, grid)).keys().last()
}

fn is_corrected(db: State, doubt: Int, grid: Int) -> Bool {
  claim result == highlights.is_corrected(db, doubt, grid)

  correction = db.history.all_with_key(it => it.relabeled, grid).keys().last() else return false
  latest_line(db, doubt, grid) is some(finding) and finding < correction
}

// The grids that a doubt has found wrong, and whose labels haven't been corrected since.
pub fn still_wrong(db: State, number: Int, doubt: Doubt) -> List<Int> {
  claim every grid: Int {
    result.has(grid) == highlights.is_still_wrong(db, number, doubt, grid)
  }

  doubt.findings.keys().filter(grid => {
    doubt.findings[grid] is :wrong and not is_corrected(db, number, grid)
  })
}

// The cleared doubts that keep a grid marked wrong, oldest first.
pub fn doubts_against(db: State, grid: Int) -> List<Int> {
  claim every number: Int {
    result.has(number) == highlights.leaves_wrong(db, number, grid)
  }

  cleared_with_wrong(db)
    .filter(((number, doubt)) => still_wrong(db, number, doubt).has(grid))
    .map(it => it.0)
}

// The grids that cleared doubts keep marked wrong. One that's in several is here for each.
pub fn left_wrong(db: State) -> List<Int> {
  claim every grid: Int { result.has(grid) == highlights.is_left_wrong(db, grid) }

  var grids = List<Int>()
  doubts = cleared_with_wrong(db)
  for done, (number, doubt) in doubts {
    invariant every grid: Int {
      grids.has(grid) == any pair in doubts[..done] { highlights.leaves_wrong(db, pair.0, grid) }
    }

    grids.append(still_wrong(db, number, doubt))
  }

  grids
}

fn cleared_with_wrong(db: State) -> List<(Int, Doubt)> {
  claim every pair in result {
    db.doubts.row(pair.0) is some(doubt) and identical(doubt, pair.1) and doubt.cleared is not none
  }

  claim every number: Int {
    every grid: Int {
      if highlights.leaves_wrong(db, number, grid) { result.any(pair => pair.0 == number) }
    }
  }

  db.doubts.all_by(it => it.cleared_with_wrong).to_list()
}
