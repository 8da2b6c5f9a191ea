// Changes to grids, each of which writes its own line of history.
import calls
import ../share/layouts { grid_name, Slot }
import ../share/texts { Label, SavedNote }
import ./records { Deed, Entry, Grid, Line, Person, Place }
import ./state { State }

// Who is acting, and when. `by_member` has no default, since it decides what a line can settle.
pub data Stamp { by: Person, at: Moment, by_member: Bool }

pub fn next_line(db: State) -> Line { db.history.size() + 1 }

pub inline fn write(edit db: State, stamp: Stamp, number: Int, take deed: Deed) -> Line {
  if not db.grids.has(number) { fail no_such_grid() }
  line = next_line(db)
  db.history.insert(line, Entry {
    at: stamp.at,
    by: stamp.by,
    grid: number,
    deed,
    by_member: stamp.by_member,
  })

  line
}

pub fn grid(db: State, number: Int) -> Grid { db.grids.get(number) else fail no_such_grid() }

fn no_such_grid() -> calls.CallError { calls.not_found("There's no grid with that number.") }

// Returns the new grid's number. It's in the hands of whoever registers it.
pub fn register(edit db: State, stamp: Stamp, label: Label) -> Int {
  // No number is given out twice, whatever became of the grid that had it.
  claim if succeeds { (old db).grids.row(result) is none }

  (number, line) = (db.grids.size() + 1, next_line(db))
  place = Place.out(stamp.by, line)
  db.grids.insert(number, Grid { label, place, first_line: line, last_line: line })
  _ = write(edit db, stamp, number, :registered(label))
  number
}

// Takes a grid out of its slot, or over from whoever has it, which doesn't end its outing.
pub fn take_out(edit db: State, stamp: Stamp, number: Int) {
  claim succeeds
    == ((old db).grids.row(number) is some(was)
      and was.place is not :thrown_away(_)
      and not was.place.is_with(stamp.by))
  claim if succeeds {
    db.grids.row(number)?.place is some(:out(holder, _)) and holder == stamp.by
  }

  claim db.grids.differs_only_at((old db).grids, number)

  saved = grid(db, number)
  if saved.place.is_with(stamp.by) { fail calls.invalid("You already have {grid_name(number)}.") }

  since = match saved.place {
    :in_slot(_) => next_line(db)
    :out(_, began) => began
    :thrown_away(_) =>
      fail calls.invalid("You can't take {grid_name(number)}. {whereabouts(saved.place)}")
  }

  move(edit db, stamp, number, saved, :out(stamp.by, since))
}

pub fn put_back(edit db: State, stamp: Stamp, number: Int, slot: Slot) {
  // The rules would all hold if every move were refused, so this says exactly when one isn't.
  spec is_held = (old db).grids.row(number)?.place is some(:out(holder, _)) and holder == stamp.by
  spec exists =
    (old db).boxes.row(slot.box) is some(box) and 1 <= slot.number <= box.kind.slot_count
  spec is_empty = every other: Int { (old db).grids.row(other)?.place != some(:in_slot(slot)) }
  claim succeeds == (is_held and exists and is_empty)
  claim if fails {
    identical(db, old db)
  } else {
    db.grids.row(number)?.place == some(:in_slot(slot))
  }

  // Putting one grid away never displaces another.
  claim db.grids.differs_only_at((old db).grids, number)

  saved = grid(db, number)
  if not saved.place.is_with(stamp.by) { fail not_held(number, saved.place) }
  if not db.has_slot(slot) { fail calls.invalid("There's no such slot.") }
  if db.occupant(slot) is some(other) {
    fail calls.invalid("{slot.name()} already holds {grid_name(other)}, so nothing was changed.")
  }

  move(edit db, stamp, number, saved, :in_slot(slot))
}

fn move(edit db: State, stamp: Stamp, number: Int, saved: Grid, to: Place) {
  line = write(edit db, stamp, number, :moved(saved.place, to))
  db.grids.put(number, Grid { ..saved, place: to, last_line: line })
}

// Ends a grid's outing for good. Its row stays, so that its number isn't given out again.
pub fn throw_away(edit db: State, stamp: Stamp, number: Int, reason: SavedNote) {
  claim succeeds
    == ((old db).grids.row(number)?.place is some(:out(holder, _)) and holder == stamp.by)
  claim if fails {
    identical(db, old db)
  } else {
    db.grids.row(number)?.place == some(:thrown_away(stamp.by))
      and db.history.size() == (old db).history.size() + 1
      and db.history.row(db.history.size())?.deed is some(:threw_away(_, told))
      and told == reason
  }

  claim db.grids.differs_only_at((old db).grids, number)

  saved = grid(db, number)
  :out(holder, since) = saved.place else fail not_held(number, saved.place)
  if holder != stamp.by { fail not_held(number, saved.place) }

  line = write(edit db, stamp, number, :threw_away(since, reason))
  db.grids.put(number, Grid { ..saved, place: :thrown_away(stamp.by), last_line: line })
}

fn not_held(number: Int, place: Place) -> calls.CallError {
  calls.invalid("You don't have {grid_name(number)}. {whereabouts(place)}")
}

pub fn relabel(edit db: State, stamp: Stamp, number: Int, label: Label) {
  saved = grid(db, number)
  if label == saved.label { return }
  line = write(edit db, stamp, number, :relabeled(saved.label, label))
  db.grids.put(number, Grid { ..saved, label, last_line: line })
}

pub fn add_note(edit db: State, stamp: Stamp, number: Int, note: SavedNote) {
  _ = write(edit db, stamp, number, :noted(note))
}

// A sentence for a refusal.
pub fn whereabouts(place: Place) -> Text {
  match place {
    :in_slot(slot) => "It's in {slot.name()}."
    :out(holder, _) => "It's with {holder.name}."
    :thrown_away(by) => "It was thrown away by {by.name}."
  }
}
