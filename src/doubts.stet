// Raising doubts, and what the manager does about them. src/notices.stet and src/summaries.stet
// build the queries' replies.
import calls { Seen }
import server/backend { Tx, User }
import ../share/findings { Finding }
import ../share/layouts { grid_name }
import ../share/texts { Note }
import ./access
import ./doubt_ledger
import ./inspections
import ./notices { ClearedDoubt, Notices }
import ./records { Doubt, Line }
import ./roles { Role }
import ./standings { Progress, Standing }
import ./state { State }
import ./summaries { DoubtSummary }

export query open(user: User, db: State) -> Notices { notices.of_open_doubts(db, user) }

export query cleared(_: User, db: State) -> List<ClearedDoubt> { notices.of_cleared_doubts(db) }

export query one(user: User, db: State, number: Int) -> DoubtSummary {
  summaries.of_doubt(db, user, number)
}

// Returns the new doubt's number.
export mutation raise(edit db: State, edit tx: Tx, grid: Int, reason: Note) -> Int {
  doubt_ledger.raise(edit db, access.stamp(db, tx), grid, reason)
}

export mutation widen(edit db: State, edit tx: Tx, number: Int, back: Int) {
  doubt_ledger.widen(edit db, access.stamp(db, tx), number, back)
}

export mutation inspect(
  user: User,
  edit db: State,
  edit tx: Tx,
  seen: Seen<Standing>,
  finding: Finding,
) {
  // Nobody overrules a finding that they haven't seen.
  claim if succeeds {
    (old db).doubts.row(seen.value.doubt) is some(was)
      and was.findings.get(seen.value.grid) == seen.value.outcome.finding()
      and seen.value == standings.standing(old db, seen.value.doubt, was, seen.value.grid)
      and db.doubts.row(seen.value.doubt) is some(now)
      and now.findings.get(seen.value.grid) == finding
  }

  access.check_manager(user, "record an inspection")
  (number, grid) = (seen.value.doubt, seen.value.grid)
  doubt = doubt_ledger.open_doubt(db, number)
  current = standings.standing(db, number, doubt, grid)
  message = if current.put_right != seen.value.put_right {
    "{grid_name(grid)} has been put right since you looked. Check its slot, and then try again."
  } else if current.line == seen.value.line {
    "The finding on {grid_name(grid)} has changed since you looked. Check it, and then try again."
  } else {
    finding_changed(doubt, grid)
  }

  seen.check_unchanged(current, message: message)
  doubt_ledger.inspect(edit db, access.stamp(db, tx), number, grid, finding)
}

// `seen` is the line of the finding that she means.
export mutation withdraw(
  user: User,
  edit db: State,
  edit tx: Tx,
  number: Int,
  grid: Int,
  seen: Seen<Line?>,
) {
  claim if succeeds {
    user.role >= Role.manager.rank()
      and db.doubts.row(number) is some(now)
      and not now.findings.has(grid)
  }

  // Nobody withdraws a finding that they haven't seen.
  claim if succeeds { seen.value == inspections.latest_line(old db, number, grid) }

  access.check_manager(user, "withdraw a finding")
  message = finding_changed(doubt_ledger.open_doubt(db, number), grid)
  seen.check_unchanged(inspections.latest_line(db, number, grid), message: message)
  doubt_ledger.withdraw(edit db, access.stamp(db, tx), number, grid)
}

fn finding_changed(doubt: Doubt, grid: Int) -> Text {
  change = if doubt.findings.has(grid) { "been inspected" } else { "had its finding withdrawn" }
  "{grid_name(grid)} has {change} since you looked. Check it, and then try again."
}

export mutation clear(user: User, edit db: State, edit tx: Tx, seen: Seen<Progress>, note: Note) {
  // The rules would all hold if no doubt were ever cleared, so this says exactly when one is.
  spec is_up_to_date = (old db).doubts.row(seen.value.number) is some(was)
    and was.cleared is none
    and standings.is_current(old db, seen.value, was)
  claim if (old db).doubts_have_grids() {
    succeeds == (user.role >= Role.manager.rank() and is_up_to_date)
  }

  claim if succeeds {
    db.doubts.row(seen.value.number)?.cleared is some(line)
      and db.history.row(line)?.deed == some(:cleared(seen.value.number, note))
  }

  claim db.doubts.differs_only_at((old db).doubts, seen.value.number)

  access.check_manager(user, "clear a doubt")
  number = seen.value.number
  current = standings.progress(db, number, doubt_ledger.open_doubt(db, number))
  change = if current.widened_to == seen.value.widened_to {
    "A finding has been made or withdrawn"
  } else {
    "The doubt has been widened"
  }

  seen.check_unchanged(current, message: "{change} since you looked. Check it, and then try again.")
  doubt_ledger.clear(edit db, access.stamp(db, tx), number, note)
}
