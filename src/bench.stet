// When grids were out on the bench, going only by the order of the history's lines. This is only
// for proofs. It says what NOTES.md does, and shares nothing with the code that's held to it.
import ./records { Line }
import ./state { State }

// Whether this line registers the grid, or takes it out of a slot.
pub spec fn comes_out(db: State, grid: Int, line: Line) -> Bool {
  db.history.row(line) is some(entry)
    and entry.grid == grid
    and entry.deed is (:registered(_) | :moved(:in_slot(_), :out(_, _)))
}

// Whether this line puts the grid in a slot, or throws it away.
pub spec fn ends_outing(db: State, grid: Int, line: Line) -> Bool {
  db.history.row(line) is some(entry)
    and entry.grid == grid
    and entry.deed is (:moved(:out(_, _), :in_slot(_)) | :threw_away(_, _))
}

// Whether the grid was out once this line had been written.
pub spec fn is_out(db: State, grid: Int, line: Line) -> Bool {
  any began: Line {
    began <= line and comes_out(db, grid, began) and every later: Line {
      if began < later <= line { not ends_outing(db, grid, later) }
    }
  }
}

// Whether, at this line, the grid was on the last outing that it began before the report.
pub spec fn is_on_last_outing(db: State, grid: Int, line: Line, report: Line) -> Bool {
  line < report and is_out(db, grid, line) and every later: Line {
    if line < later < report { not comes_out(db, grid, later) }
  }
}

pub spec fn shares_last_outing(db: State, grid: Int, suspect: Int, report: Line) -> Bool {
  grid != suspect and any line: Line {
    is_on_last_outing(db, suspect, line, report) and is_out(db, grid, line)
  }
}

// Whether a grid belongs on the short list of a suspect that's reported at this line. If that's
// still out, the outing before is the one that was its last when it came out.
pub spec fn belongs_on_list(db: State, grid: Int, suspect: Int, report: Line) -> Bool {
  shares_last_outing(db, grid, suspect, report) or any began: Line {
    stays_out(db, suspect, began, report) and shares_last_outing(db, grid, suspect, began)
  }
}

// Whether another grid was out with the suspect at some line from `from`, and before `until`.
pub spec fn are_out_together(db: State, grid: Int, suspect: Int, from: Line, until: Line) -> Bool {
  grid != suspect and any line: Line {
    from <= line < until and is_out(db, suspect, line) and is_out(db, grid, line)
  }
}

// ## What the rows say of outings
// A grid that's out, and each line that ends an outing, say when that outing began. The code goes
// by those, so that it needn't read the whole history.

pub spec fn is_said_out(db: State, grid: Int, began: Line) -> Bool {
  db.grids.row(grid)?.place is some(:out(_, since)) and since == began
}

pub spec fn is_said_ended(db: State, grid: Int, began: Line, ended: Line) -> Bool {
  db.history.row(ended) is some(entry)
    and entry.grid == grid
    and entry.deed is (:moved(:out(_, since), :in_slot(_)) | :threw_away(since, _))
    and since == began
}

// Whether a grid came out at `began`, and didn't come out again or end its outing before `until`.
pub spec fn stays_out(db: State, grid: Int, began: Line, until: Int) -> Bool {
  comes_out(db, grid, began) and began < until and every line: Line {
    if began < line < until {
      not comes_out(db, grid, line) and not ends_outing(db, grid, line)
    }
  }
}

// Whether the rows tell of just the outings that there were. `State.invariants` proves that they
// do.
pub spec fn is_sound(db: State) -> Bool {
  lines_are_in_place(db) and said_outings_are_real(db) and real_outings_are_said(db)
}

pub spec fn lines_are_in_place(db: State) -> Bool {
  every line: Line {
    if db.history.row(line) is some(entry) {
      1 <= line <= db.history.size() and db.grids.row(entry.grid) is not none
    }
  }
}

pub spec fn said_outings_are_real(db: State) -> Bool {
  every grid: Int {
    every began: Line {
      (if is_said_out(db, grid, began) { stays_out(db, grid, began, db.history.size() + 1) })
        and every ended: Line {
          if is_said_ended(db, grid, began, ended) { stays_out(db, grid, began, ended) }
        }
    }
  }
}

pub spec fn real_outings_are_said(db: State) -> Bool {
  every grid: Int {
    every began: Line {
      if comes_out(db, grid, began) {
        is_said_out(db, grid, began) or any ended: Line { is_said_ended(db, grid, began, ended) }
      }
    }
  }
}

// ## Lemmas

pub proof fn a_new_register_is_sound() { claim is_sound(State {}) }

// Whatever happens after a report, the same grids belong on its list.
pub proof fn later_lines_change_no_list(then: State, now: State, suspect: Int, report: Line) {
  require every line: Line {
    if line < report { identical(now.history.row(line), then.history.row(line)) }
  }

  claim every grid: Int {
    belongs_on_list(now, grid, suspect, report) == belongs_on_list(then, grid, suspect, report)
  }
}

// A grid is with a person just if the history last had it coming out.
pub proof fn places_agree(db: State, grid: Int) {
  claim if is_sound(db) {
    is_out(db, grid, db.history.size()) == (db.grids.row(grid)?.place is some(:out(_, _)))
  }

  if db.grids.row(grid)?.place is some(:out(_, since)) { prove is_said_out(db, grid, since) }
}

pub proof fn comes_and_goes_by_turns(db: State, grid: Int, line: Line) {
  require line >= 1
  claim if is_sound(db) and comes_out(db, grid, line) { not is_out(db, grid, line - 1) }
  claim if is_sound(db) and ends_outing(db, grid, line) { is_out(db, grid, line - 1) }

  if ends_outing(db, grid, line)
      and db.history.row(line)?.deed is some(:moved(:out(_, since), _) | :threw_away(since, _)) {
    prove is_said_ended(db, grid, since, line)
  }
}

// Whether a grid was out at `began`, or came out before `until`.
pub spec fn is_or_comes_out(db: State, grid: Int, began: Line, until: Line) -> Bool {
  is_out(db, grid, began) or any line: Line { began < line < until and comes_out(db, grid, line) }
}

// On its last outing, a suspect meets the grids that were already out, and those that come out.
pub proof fn who_is_met(db: State, suspect: Int, began: Line, until: Line, report: Line) {
  require stays_out(db, suspect, began, until)
  require until == report or (until < report and ends_outing(db, suspect, until))
  require every line: Line {
    if began < line < report { not comes_out(db, suspect, line) }
  }

  claim every grid: Int {
    shares_last_outing(db, grid, suspect, report)
      == (grid != suspect and is_or_comes_out(db, grid, began, until))
  }
}
