// The replay has to accept what the ledgers write, or a release wouldn't start.
import ../share/layouts { Slot }
import ./bare_state { five_in_slots, stamp, Step, take_step }
import ./ledger
import ./records { Deed, Entry, Grid, Place }

const in_a1 = Place.in_slot(Slot { box: "A", number: 1 })

fn out_since(line: Line) -> Place { :out(stamp("ann").by, line) }

test "whatever the ledgers write adds up" (steps: List<Step>) {
  var db = five_in_slots()
  for step in steps { take_step(edit db, step) }
  expect adds_up(db) and adds_up(State {})
}

// Grid 1 has been out since line 11, and the others are in their slots.
fn with_one_out() -> State {
  var db = five_in_slots()
  take_step(edit db, :shift(1))
  db
}

test "a grid's place has to agree with its history" {
  var db = with_one_out()
  (number, place) = each(
    (1, in_a1),
    (1, Place.thrown_away(stamp("ann").by)),
    (1, out_since(1)),
    (1, out_since(12)),
    (2, out_since(3)),
  )
  db.grids.put(number, Grid { ..ledger.grid(db, number), place })
  expect not adds_up(db)
}

test "a grid goes back from the outing that it's on" {
  var db = with_one_out()
  began = each(1, 10, 11, 12)
  last_line = ledger.write(edit db, stamp("ann"), 1, :moved(out_since(began), in_a1))
  db.grids.put(1, Grid { ..ledger.grid(db, 1), place: in_a1, last_line })
  expect adds_up(db) == (began == 11)
}

test "a grid is thrown away from the outing that it's on" {
  var db = with_one_out()
  (number, began) = each((1, 11), (1, 1), (2, 3))
  last_line = ledger.write(edit db, stamp("ann"), number, :threw_away(began, "Torn"))
  place = Place.thrown_away(stamp("ann").by)
  db.grids.put(number, Grid { ..ledger.grid(db, number), place, last_line })
  expect adds_up(db) == (began == 11)
}

test "a grid doesn't come out or go back twice in a row" {
  var db = with_one_out()
  (number, from, to) = each((1, in_a1, out_since(12)), (2, out_since(3), in_a1))
  last_line = ledger.write(edit db, stamp("ann"), number, :moved(from, to))
  db.grids.put(number, Grid { ..ledger.grid(db, number), place: to, last_line })
  expect not adds_up(db)
}

test "each line is in its place, and is about a grid that exists" {
  var db = with_one_out()
  (line, grid) = each((12, 1), (0, 1), (13, 1), (12, 6))
  db.history.insert(line, Entry { ..db.entry(11), grid, deed: Deed.noted("Seen") })
  expect adds_up(db) == (line == 12 and grid == 1)
}
