// Checks that play the history through, as an onlooker would have seen it. Like
// src/rules.stet, they share no code with the ledgers.
import ./bench
import ./highlights
import ./records { Line }
import ./state { State }

// Whether each grid begins and ends its outings by turns, and ends up out or not as its row says.
pub fn adds_up(db: State) -> Bool {
  claim if result { bench.is_sound(db) }

  last = db.history.size()
  if not db.history.all().keys().all(line => 1 <= line <= last) { return false }

  var out = Map<Int, Line>()  // when each came out
  for line in 1..last + 1 {
    invariant every earlier in 1..line {
      db.history.row(earlier) is some(seen) and db.grids.row(seen.grid) is not none
    }

    invariant every grid, began in out { bench.stays_out(db, grid, began, line) }
    invariant every grid: Int {
      every began: Line {
        every ended: Line {
          if ended < line and bench.is_said_ended(db, grid, began, ended) {
            bench.stays_out(db, grid, began, ended)
          }
        }
      }
    }

    invariant every grid: Int {
      every began: Line {
        if began < line and bench.comes_out(db, grid, began) {
          out.get(grid) == began or any ended: Line { bench.is_said_ended(db, grid, began, ended) }
        }
      }
    }

    entry = db.history.get(line) else return false
    if not db.grids.has(entry.grid) { return false }
    match entry.deed {
      :registered(_) | :moved(:in_slot(_), :out(_, _)) => {
        if out.has(entry.grid) { return false }
        out[entry.grid] = line
      }
      :moved(:out(_, began), :in_slot(_)) | :threw_away(began, _) => {
        if out.swap_remove(entry.grid) != began { return false }
      }
      else => {}
    }
  }

  db.grids.all().to_list().all(((number, grid)) => match grid.place {
    :out(_, since) => out.get(number) == since
    :in_slot(_) | :thrown_away(_) => not out.has(number)
  })
}

// The grids that belong on the list of a suspect that's reported at this line.
pub fn companions(db: State, suspect: Int, report: Line) -> Set<Int> {
  claim if bench.is_sound(db) {
    every grid: Int {
      result.has(grid) == bench.belongs_on_list(db, grid, suspect, report)
    }
  }

  (met, still_out_since) = last_outing(db, suspect, report)
  began = still_out_since else return met
  met.union(last_outing(db, suspect, began).0)
}

// The grids that a suspect had met on its last outing before this line, and when that began if it
// hadn't ended. So that a report stays quick, this replays the history only from that start.
fn last_outing(db: State, suspect: Int, report: Line) -> (Set<Int>, Line?) {
  claim if bench.is_sound(db) {
    every grid: Int {
      result.0.has(grid) == bench.shares_last_outing(db, grid, suspect, report)
    }
  }

  claim if bench.is_sound(db) {
    every since: Line {
      (result.1 == since) == bench.stays_out(db, suspect, since, report)
    }
  }

  (began, out_then) = rewind(db, suspect, report) else return (Set(), none)
  var met = out_then, until = began + 1
  _ = met.swap_remove(suspect)
  while until < report {
    invariant if bench.is_sound(db) {
      until <= report and bench.stays_out(db, suspect, began, until) and every grid: Int {
        met.has(grid) == (grid != suspect and bench.is_or_comes_out(db, grid, began, until))
      }
    }

    if db.history.get(until) is some(entry) {
      if entry.grid == suspect
          and entry.deed is (:moved(:out(_, _), :in_slot(_)) | :threw_away(_, _)) {
        break
      }

      if entry.deed is (:registered(_) | :moved(:in_slot(_), :out(_, _))) { met.add(entry.grid) }
    }

    until += 1
  }

  prove if bench.is_sound(db) {
    every grid: Int {
      met.has(grid) == bench.shares_last_outing(db, grid, suspect, report)
    }
  } by {
    bench.who_is_met(db, suspect, began, until, report)
  }

  (met, if until == report { began } else { none })
}

// Undoes the moves, back to the line at which the suspect last came out before the report. Returns
// that line, and the grids that were out then.
fn rewind(db: State, suspect: Int, report: Line) -> (Line, Set<Int>)? {
  claim if bench.is_sound(db) {
    if result is some((began, out)) {
      began < report
        and bench.comes_out(db, suspect, began)
        and (every line: Line {
          if began < line < report { not bench.comes_out(db, suspect, line) }
        })
        and every grid: Int { out.has(grid) == bench.is_out(db, grid, began) }
    } else {
      every line: Line {
        if line < report { not bench.comes_out(db, suspect, line) }
      }
    }
  }

  var out = Set.of(db.grids.all_by(it => it.out).keys())
  prove every grid: Int {
    out.has(grid) == (db.grids.row(grid)?.place is some(:out(_, _)))
  }

  prove every grid: Int {
    if bench.is_sound(db) { out.has(grid) == bench.is_out(db, grid, db.history.size()) }
  } by {
    bench.places_agree(db, grid)
  }

  for line in reverse 1..db.history.size() + 1 {
    invariant if bench.is_sound(db) {
      (every grid: Int { out.has(grid) == bench.is_out(db, grid, line - 1) })
        and every later: Line {
          if line <= later < report { not bench.comes_out(db, suspect, later) }
        }
    }

    entry = db.history.get(line) else continue
    proof bench.comes_and_goes_by_turns(db, entry.grid, line)
    match entry.deed {
      :registered(_) | :moved(:in_slot(_), :out(_, _)) => {
        if entry.grid == suspect and line < report { return (line, out) }
        _ = out.swap_remove(entry.grid)
      }
      :moved(:out(_, _), :in_slot(_)) | :threw_away(_, _) => out.add(entry.grid)
      else => {}
    }
  }

  none
}

// Whether something has been done to a grid, since a doubt's latest finding about it, that settles
// a finding of wrong.
pub fn has_settling_since_finding(db: State, number: Int, grid: Int) -> Bool {
  claim result == highlights.has_settling_since_finding(db, number, grid)

  lines = db.history.all_with_key(it => it.grid, grid).keys()
  found = lines.last_where(line => is_finding(db, line, number, grid)) else return false
  prove highlights.is_finding(db, found, number, grid)
  prove every line: Line {
    if highlights.is_finding(db, line, number, grid) { line <= found }
  }

  prove every line: Line {
    if highlights.settles(db, line, grid) { lines.has(line) }
  }

  lines.any(line => line > found and settles(db, line, grid))
}

fn is_finding(db: State, line: Line, number: Int, grid: Int) -> Bool {
  claim result == highlights.is_finding(db, line, number, grid)

  entry = db.history.get(line) else return false
  entry.grid == grid and entry.deed is :inspected(doubt, _) and doubt == number
}

pub fn settles(db: State, line: Line, grid: Int) -> Bool {
  claim result == highlights.settles(db, line, grid)

  entry = db.history.get(line) else return false
  entry.grid == grid and match entry.deed {
    :put_right(_, _, _) => true
    :relabeled(from, to) => from.specimen != to.specimen and not entry.by_member
    :inspected(other, :right) =>
      db.doubts.get(other) is some(doubt) and doubt.findings.get(grid) == some(:right)
    else => false
  }
}
