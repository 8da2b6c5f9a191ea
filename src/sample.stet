// Loading the sample. It goes through the same ledgers as real work does, under the same rules.
import calls
import server/backend { Tx, User }
import ../share/layouts { Slot }
import ./access
import ./doubt_ledger
import ./ledger { Stamp }
import ./records { Person }
import ./sample_data { Act }
import ./state { State }

export mutation load(user: User, edit db: State, edit tx: Tx) {
  access.check_manager(user, "load the sample")
  if db.boxes.size() > 0 or db.history.size() > 0 {
    fail calls.invalid("The sample can only be loaded into an empty register.")
  }

  // The sample is one fixed script, which its test runs in full, so it's left out of the proofs.
  // The rules still guard it as it runs.
  tx.skip_proof()

  for (code, box) in sample_data.boxes { db.boxes.insert(code, box) }
  for i, stock in sample_data.grids {
    stamp = made_up(stock.by, tx.now - 240h + 4m * i)
    ledger.put_back(edit db, stamp, ledger.register(edit db, stamp, stock.label), stock.slot)
  }

  for (ago, name, act) in sample_data.diary { perform(edit db, made_up(name, tx.now - ago), act) }
}

// These people have no roles, and it's a manager who loads their lines.
fn made_up(name: Str, at: Moment) -> Stamp {
  Stamp { by: Person { id: none, name }, at, by_member: false }
}

fn perform(edit db: State, stamp: Stamp, act: Act) {
  match act {
    :takes(grid) => ledger.take_out(edit db, stamp, grid)
    :puts(grid, box, number) => ledger.put_back(edit db, stamp, grid, Slot { box, number })
    :notes(grid, note) => ledger.add_note(edit db, stamp, grid, note)
    :doubts(grid, reason) => _ = doubt_ledger.raise(edit db, stamp, grid, reason)
    :inspects(doubt, grid, finding) => doubt_ledger.inspect(edit db, stamp, doubt, grid, finding)
    :clears(doubt, note) => doubt_ledger.clear(edit db, stamp, doubt, note)
  }
}
