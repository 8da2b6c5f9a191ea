// Changes to doubts, each of which writes its own line of history.
import calls
import server/store
import ../share/findings { Finding }
import ../share/layouts { grid_name }
import ../share/texts { SavedNote }
import ./bench
import ./highlights
import ./inspections
import ./ledger { Stamp }
import ./outings
import ./records { Doubt, Entry }
import ./state { State }

pub fn doubt(db: State, number: Int) -> Doubt {
  db.doubts.get(number) else fail calls.not_found("There's no doubt with that number.")
}

pub inline fn open_doubt(db: State, number: Int) -> Doubt {
  saved = doubt(db, number)
  if saved.cleared is some(line) {
    fail calls.invalid("{db.entry(line).by.name} has already cleared this doubt.")
  }

  saved
}

// Returns the new doubt's number.
pub fn raise(edit db: State, stamp: Stamp, grid: Int, reason: SavedNote) -> Int {
  // Whoever asks, and wherever the grid is, a doubt about it isn't refused.
  claim succeeds == ((old db).grids.row(grid) is not none)
  claim if succeeds {
    db.doubts.row(result) is some(added) and added.grid == grid and added.cleared is none
  }

  claim if succeeds and bench.is_sound(old db) {
    bench.is_sound(db)
      and db.doubts.row(result) is some(added)
      and added.raised == db.history.size()
      and every other: Int {
        added.short_list.has(other) == bench.belongs_on_list(db, other, grid, added.raised)
      }
  }

  number = db.doubts.size() + 1
  raised = ledger.write(edit db, stamp, grid, :doubted(number, reason))
  prove if bench.is_sound(old db) { bench.is_sound(db) }
  spec reported = db
  list = outings.short_list(db, grid, raised)
  db.doubts.insert(number, Doubt {
    grid,
    raised,
    short_list: list.grids,
    covers_two_outings: list.covers_two_outings,
  })

  proof bench.later_lines_change_no_list(reported, db, grid, raised)
  number
}

// `back` counts outings back from the suspect's last.
pub fn widen(edit db: State, stamp: Stamp, number: Int, back: Int) {
  claim if (old db).doubts_have_grids() {
    succeeds
      == ((old db).doubts.row(number) is some(was)
        and was.cleared is none
        and was.reach() < back < outings.of_grid(old db, was.grid, was.raised).size)
  }

  // It adds just the grids that were out with the suspect since that outing began.
  claim if succeeds and bench.is_sound(old db) {
    (old db).doubts.row(number) is some(was)
      and db.doubts.row(number) is some(now)
      and outings.of_grid(old db, was.grid, was.raised).get(back) is some(earliest)
      and every grid: Int {
        is_met = bench.are_out_together(old db, grid, was.grid, earliest.began, was.raised)
        now.from_widening.has(grid)
          == (was.from_widening.has(grid) or (is_met and not was.short_list.has(grid)))
      }
  }

  claim db.doubts.differs_only_at((old db).doubts, number)

  var saved = open_doubt(db, number)
  earlier = outings.of_grid(db, saved.grid, saved.raised)
  if not (0 <= back < earlier.size) { fail calls.not_found("The grid had no such outing.") }
  if back <= saved.reach() { fail calls.invalid("This doubt already covers that outing.") }

  add_unlisted(
    edit saved.from_widening,
    saved.short_list,
    outings.met_since(db, saved.grid, earlier, back, saved.raised),
  )
  saved.widened_to = back
  _ = ledger.write(edit db, stamp, saved.grid, :widened(number, back))
  db.doubts.put(number, saved)
}

fn add_unlisted(edit widened: Map<Int, Int>, short_list: [Int], met: Map<Int, Int>) {
  claim every grid, back in old widened { widened.get(grid) == back }
  claim every grid: Int {
    widened.has(grid) == ((old widened).has(grid) or (met.has(grid) and not short_list.has(grid)))
  }

  listed = Set.of(short_list)
  for grid, back in met {
    if not listed.has(grid) and not widened.has(grid) { widened[grid] = back }
  }
}

// It may be about the suspect or any other grid, since the search may lead beyond the short list.
pub fn inspect(edit db: State, stamp: Stamp, number: Int, grid: Int, finding: Finding) {
  claim succeeds
    == ((old db).doubts.row(number) is some(was)
      and was.cleared is none
      and (is_repeat(old db, number, was, grid, finding)
        or ((old db).grids.row(grid) is not none and may_name(old db, number, was, grid, finding))))
  claim if succeeds {
    db.doubts.row(number) is some(doubt) and doubt.findings.get(grid) == finding
  }

  claim db.doubts.differs_only_at((old db).doubts, number)

  var saved = open_doubt(db, number)
  is_settled = inspections.is_settled(db, number, saved, grid)
  if saved.findings.get(grid) == finding and not is_settled { return }
  _ = ledger.grid(db, grid)
  if finding is :specimen_of(named) { check_named(db, number, saved, grid, named) }
  _ = ledger.write(edit db, stamp, grid, :inspected(number, finding))
  saved.findings[grid] = finding
  db.doubts.put(number, saved)
}

spec fn is_repeat(db: State, number: Int, doubt: Doubt, grid: Int, finding: Finding) -> Bool {
  doubt.findings.get(grid) == finding
    and (finding is :right or not highlights.has_settling_since_finding(db, number, grid))
}

spec fn may_name(db: State, number: Int, doubt: Doubt, grid: Int, finding: Finding) -> Bool {
  :specimen_of(named) = finding else return true
  named != grid and db.grids.row(named) is not none and every other: Int {
    other == grid or not highlights.names(db, number, doubt, other, named)
  }
}

fn check_named(db: State, number: Int, doubt: Doubt, grid: Int, named: Int) {
  claim succeeds == may_name(db, number, doubt, grid, :specimen_of(named))

  _ = ledger.grid(db, named)
  if named == grid {
    fail calls.invalid("If {grid_name(grid)} has its own specimen, record it as right.")
  }

  namings = inspections.namings(db, number, doubt)
  if namings.keys().first_where(it => it != grid and namings[it] == named) is some(other) {
    fail calls.invalid(
      "{grid_name(named)}'s specimen has already been found on {grid_name(other)}."
    )
  }
}

pub fn withdraw(edit db: State, stamp: Stamp, number: Int, grid: Int) {
  claim succeeds
    == ((old db).doubts.row(number) is some(was)
      and was.cleared is none
      and was.findings.has(grid)
      and (old db).grids.row(grid) is not none)

  // The grid is left with no finding, and no other grid loses its own.
  claim if succeeds {
    (old db).doubts.row(number) is some(was)
      and db.doubts.row(number) is some(now)
      and not now.findings.has(grid)
      and every other: Int {
        other == grid or now.findings.get(other) == was.findings.get(other)
      }
  }

  claim db.doubts.differs_only_at((old db).doubts, number)

  var saved = open_doubt(db, number)
  finding = saved.findings.swap_remove(grid)
    else fail calls.invalid("{grid_name(grid)} has no finding to withdraw.")
  _ = ledger.write(edit db, stamp, grid, :withdrew(number, finding))
  db.doubts.put(number, saved)
}

pub inline fn clear(edit db: State, stamp: Stamp, number: Int, note: SavedNote) {
  spec is_open = (old db).doubts.row(number) is some(was) and was.cleared is none
  claim if (old db).doubts_have_grids() { succeeds == is_open }
  claim if fails {
    identical(db, old db)
  } else {
    db.doubts.row(number) is some(doubt)
      and doubt.cleared is some(line)
      and db.history.row(line) == some(Entry {
        at: stamp.at,
        by: stamp.by,
        grid: doubt.grid,
        deed: :cleared(number, note),
        by_member: stamp.by_member,
      })
  }

  // Each doubt is cleared by itself.
  claim db.doubts.differs_only_at((old db).doubts, number)

  var saved = open_doubt(db, number)
  saved.cleared = ledger.write(edit db, stamp, saved.grid, :cleared(number, note))
  db.doubts.put(number, saved)
}

// `clear`'s claims say nothing of a call that panics. This shows that it doesn't on an open doubt,
// but for the store's own check of a key's type. Nothing calls it.
pub fn can_always_clear(edit db: State, stamp: Stamp, number: Int, note: SavedNote) {
  proved require bench.is_sound(db) and db.doubts_have_grids()
  proved require db.doubts.row(number) is some(open) and open.cleared is none
  claim never panics except [store.panic_key_has_wrong_type]
  claim succeeds

  clear(edit db, stamp, number, note)
}
