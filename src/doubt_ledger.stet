// Changes to doubts, each of which writes its own line of history.
import calls
import ../share/findings { Finding }
import ../share/texts { Note }
import ./bench
import ./ledger { Stamp }
import ./outings
import ./records { Doubt }
import ./state { State }

pub fn doubt(db: State, number: Int) -> Doubt {
  db.doubts.get(number) else fail calls.not_found("There's no doubt with that number.")
}

pub fn open_doubt(db: State, number: Int) -> Doubt {
  saved = doubt(db, number)
  if saved.cleared is some(line) {
    fail calls.invalid("{db.entry(line).by.name} has already cleared this doubt.")
  }

  saved
}

// Returns the new doubt's number.
pub fn raise(edit db: State, stamp: Stamp, grid: Int, reason: Note) -> Int {
  // Whoever asks, and wherever the grid is, a doubt about it isn't refused.
  claim succeeds == ((old db).grids.row(grid) is not none)
  claim if succeeds {
    db.doubts.row(result) is some(added) and added.grid == grid and added.cleared is none
  }

  claim if succeeds and bench.is_sound(old db) {
    db.doubts.row(result) is some(added)
      and added.raised == db.history.size()
      and every other: Int {
        added.short_list.has(other) == bench.belongs_on_list(db, other, grid, added.raised)
      }
  }

  number = db.doubts.size() + 1
  raised = ledger.write(edit db, stamp, grid, :doubted(number, reason))
  prove if bench.is_sound(old db) { bench.is_sound(db) }
  spec reported = db
  db.doubts.insert(number, Doubt { grid, raised, short_list: outings.short_list(db, grid, raised) })
  proof bench.later_lines_change_no_list(reported, db, grid, raised)
  number
}

// The grid needn't be on the short list, since the search may lead to an earlier outing.
pub fn inspect(edit db: State, stamp: Stamp, number: Int, grid: Int, finding: Finding) {
  var saved = open_doubt(db, number)
  if grid == saved.grid {
    fail calls.invalid("That's the suspect. To let it off, clear the doubt.")
  }

  if saved.findings.get(grid) == finding { return }
  _ = ledger.write(edit db, stamp, grid, :inspected(number, finding))
  saved.findings[grid] = finding
  db.doubts.put(number, saved)
}

pub fn clear(edit db: State, stamp: Stamp, number: Int, note: Note) {
  var saved = open_doubt(db, number)
  saved.cleared = ledger.write(edit db, stamp, saved.grid, :cleared(number, note))
  db.doubts.put(number, saved)
}
