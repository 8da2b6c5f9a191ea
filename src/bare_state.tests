// What's shared by the tests that call the ledgers on a State, with no server and none of its
// rules.
import ../share/layouts { Slot }
import ../share/texts { Label }
import ./doubt_ledger
import ./ledger { Stamp }
import ./records { Doubt, GridBox, Person }
import ./state { State }

// Maren is the manager. Every line has the same time, so only their order can tell what came first.
pub fn stamp(id: Str) -> Stamp {
  Stamp { by: Person { id: Text(id), name: id }, at: Moment.epoch(), by_member: id != "maren" }
}

// Grids 1 to 5 are registered one at a time, each into the slot that has its number.
pub fn five_in_slots() -> State {
  var db = State {}
  db.boxes.insert("A", GridBox { kind: :tray_12, name: "Tray", location: "" })
  for number in 1..=5 {
    _ = ledger.register(edit db, stamp("ann"), Label { specimen: "Liver" })
    ledger.put_back(edit db, stamp("ann"), number, Slot { box: "A", number })
  }

  db
}

// Doubt 1 is as it would have been saved when only the last outing counted. Its suspect, grid 1, is
// out with grid 4, which is its whole short list, and was out with grid 2 the time before.
pub fn with_one_outing_doubt() -> State {
  var db = five_in_slots()
  for grid in [1, 2, 1, 2, 1, 4] { take_step(edit db, :shift(grid)) }
  number = doubt_ledger.raise(edit db, stamp("ann"), 1, "Cilia.")
  db.doubts.put(number, Doubt { grid: 1, raised: db.history.size(), short_list: [4] })
  db
}

// ## Steps that a test can generate

pub const max_grids = 8

pub type GridNumber = Int where 1 <= it <= max_grids
pub type SlotNumber = Int where 1 <= it <= 12

// `shift` takes a grid out if it's in a slot, and otherwise puts it in the one that has its
// number. `shift_to` names the slot.
pub type Step =
  | register
  | shift(GridNumber)
  | shift_to(GridNumber, SlotNumber)
  | hand_over(GridNumber)
  | note(GridNumber)
  | throw_away(GridNumber)

// A step that names a grid before it's registered, or moves one that's gone, does nothing.
pub fn take_step(edit db: State, step: Step) {
  match step {
    :register => if db.grids.size() < max_grids {
      _ = ledger.register(edit db, stamp("bo"), Label { specimen: "Skin" })
    }
    :note(number) => if db.grids.has(number) {
      ledger.add_note(edit db, stamp("ann"), number, "Seen")
    }
    :hand_over(number) => {
      if db.grids.get(number)?.place is some(:out(holder, _)) {
        ledger.take_out(edit db, stamp(if holder.name == "ann" { "bo" } else { "ann" }), number)
      }
    }
    :throw_away(number) => {
      if db.grids.get(number)?.place is some(:out(holder, _)) {
        ledger.throw_away(edit db, stamp(holder.name), number, "Torn")
      }
    }
    :shift(number) => shift(edit db, number, number)
    :shift_to(number, slot) => shift(edit db, number, slot)
  }
}

// If the slot is taken, it goes in the next empty one.
fn shift(edit db: State, number: Int, wanted: Int) {
  match (db.grids.get(number) else return).place {
    :in_slot(_) => ledger.take_out(edit db, stamp("ann"), number)
    :out(holder, _) => {
      var slot = Slot { box: "A", number: wanted }
      while db.occupant(slot) is not none { slot.number = slot.number % 12 + 1 }
      ledger.put_back(edit db, stamp(holder.name), number, slot)
    }
    :thrown_away(_) => {}
  }
}
