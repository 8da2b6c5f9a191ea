// Checks that read the history from its first line, as an onlooker would have seen it. Like
// src/rules.stet, they share no code with the ledgers.
import ./bench
import ./records { Line }
import ./state { State }

// Whether each grid comes out and goes back by turns, and ends up out or not as its row says.
pub fn adds_up(db: State) -> Bool {
  claim if result { bench.is_sound(db) }

  last = db.history.size()
  if not db.history.all().keys().all(line => 1 <= line <= last) { return false }

  var out = Map<Int, Line>()  // when each came out
  for line in 1..last + 1 {
    invariant every earlier in 1..line {
      db.history.row(earlier) is some(seen) and db.grids.row(seen.grid) is not none
    }

    invariant every grid, began in out { bench.stays_out(db, grid, began, line) }
    invariant every grid: Int {
      every began: Line {
        every ended: Line {
          if ended < line and bench.is_said_back(db, grid, began, ended) {
            bench.stays_out(db, grid, began, ended)
          }
        }
      }
    }

    invariant every grid: Int {
      every began: Line {
        if began < line and bench.comes_out(db, grid, began) {
          out.get(grid) == began or any ended: Line { bench.is_said_back(db, grid, began, ended) }
        }
      }
    }

    entry = db.history.get(line) else return false
    if not db.grids.has(entry.grid) { return false }
    match entry.deed {
      :registered(_) | :moved(:in_slot(_), :out(_, _)) => {
        if out.has(entry.grid) { return false }
        out[entry.grid] = line
      }
      :moved(:out(_, began), :in_slot(_)) => if out.swap_remove(entry.grid) != began {
        return false
      }
      else => {}
    }
  }

  db.grids.all().to_list().all(((number, grid)) => match grid.place {
    :out(_, since) => out.get(number) == since
    :in_slot(_) => not out.has(number)
  })
}

// The grids that a suspect had met on its last outing, when it was reported at this line.
pub fn companions(db: State, suspect: Int, report: Line) -> Set<Int> {
  claim if bench.lines_are_in_place(db) {
    every grid: Int {
      result.has(grid) == bench.belongs_on_list(db, grid, suspect, report)
    }
  }

  var out = Set<Int>(), met = Set<Int>()
  for line in 1..report {
    invariant if bench.lines_are_in_place(db) {
      every grid: Int { out.has(grid) == bench.is_out(db, grid, line - 1) }
    }

    invariant if bench.lines_are_in_place(db) {
      every grid: Int {
        met.has(grid) == bench.belongs_on_list(db, grid, suspect, line)
      }
    }

    entry = db.history.get(line) else continue
    match entry.deed {
      :registered(_) | :moved(:in_slot(_), :out(_, _)) => {
        out.add(entry.grid)
        if entry.grid == suspect {
          met = out
          _ = met.swap_remove(suspect)
        } else if out.has(suspect) {
          met.add(entry.grid)
        }
      }
      :moved(:out(_, _), :in_slot(_)) => _ = out.swap_remove(entry.grid)
      else => {}
    }
  }

  met
}
