// Finding the rings in a doubt, and putting one right, which writes a line for each of its grids.
part proofs/ring_ledger

import calls
import ../share/layouts { grid_name, Slot }
import ./bench
import ./doubt_ledger
import ./highlights
import ./inspections
import ./ledger { Stamp }
import ./records { Grid, Line }
import ./state { State }

// The position before `i`, going round.
fn previous(i: Size, size: Size) -> Int {
  if i == 0 { size - 1 } else { i - 1 }
}

spec fn are_distinct(ring: [Int]) -> Bool {
  every j in 0..ring.size {
    every i in 0..j { ring[i] != ring[j] }
  }
}

spec fn is_ring(namings: Map<Int, Int>, ring: [Int]) -> Bool {
  ring.size >= 2
    and are_distinct(ring)
    and every i in 0..ring.size { namings.get(ring[previous(i, ring.size)]) == ring[i] }
}

// The ring that begins with this grid, in which each grid names the next.
fn ring_from(namings: Map<Int, Int>, first: Int) -> List<Int>? {
  claim if result is some(ring) { is_ring(namings, ring) and ring[0] == first }

  var ring: List<Int> = [first], members = Set.of([first])
  loop {
    invariant ring.size >= 1 and ring[0] == first and are_distinct(ring)
    invariant every grid in ring { members.has(grid) }
    invariant every i in 1..ring.size { namings.get(ring[i - 1]) == ring[i] }

    next = try namings.get(ring[ring.size - 1])
    if next == first and ring.size >= 2 { return ring }
    if members.has(next) { return none }
    members.add(next)
    ring.push(next)
  }
}

pub spec fn is_open_ring(db: State, number: Int, ring: [Int]) -> Bool {
  db.doubts.row(number) is some(doubt)
    and doubt.cleared is none
    and ring.size >= 2
    and are_distinct(ring)
    and every i in 0..ring.size {
      highlights.names(db, number, doubt, ring[previous(i, ring.size)], ring[i])
    }
}

// The ring of an open doubt that begins with this grid.
pub fn ring_of(db: State, number: Int, first: Int) -> List<Int>? {
  claim if succeeds and result is some(ring) { is_open_ring(db, number, ring) }

  ring_from(inspections.namings(db, number, doubt_ledger.open_doubt(db, number)), first)
}

// Each ring begins with its lowest number, and they're in that order. A trail of findings may lead
// into a ring without being part of it.
pub fn rings_in(namings: Map<Int, Int>) -> List<List<Int>> {
  var rings = List<List<Int>>(), reached_from = Map<Int, Int>()
  for start, _ in namings {
    var grid = start
    while not reached_from.has(grid) and namings.get(grid) is some(next) {
      reached_from[grid] = start
      grid = next
    }

    if reached_from.get(grid) == start and ring_from(namings, grid)?.min() is some(lowest) {
      rings.push(ring_from(namings, lowest) else panic("a ring leads round from any of its grids"))
    }
  }

  rings.sorted()
}

// The slot of each of these grids. It fails if one isn't in a slot.
pub fn slots_of(db: State, ring: [Int]) -> List<Slot> {
  claim succeeds == every grid in ring { db.grids.row(grid)?.place is some(:in_slot(_)) }
  claim if succeeds { are_in(db, ring, result) }

  ring.map(grid => match ledger.grid(db, grid).place {
    :in_slot(slot) => slot
    :out(holder, _) => fail calls.invalid(
      "{grid_name(grid)} is with {holder.name}. It has to be in a slot before this is put right."
    )
    :thrown_away(by) => fail calls.invalid(
      "{grid_name(grid)} was thrown away by {by.name}, so this can't be put right."
    )
  })
}

spec fn is_in(db: State, grid: Int, slot: Slot) -> Bool {
  db.grids.row(grid)?.place == some(:in_slot(slot))
}

spec fn are_in(db: State, grids: [Int], slots: [Slot]) -> Bool {
  slots.size == grids.size and every i in 0..grids.size { is_in(db, grids[i], slots[i]) }
}

spec fn has_new_line(before: State, after: State, grid: Int) -> Bool {
  any line: Line {
    before.history.row(line) is none and after.history.row(line)?.grid == grid
  }
}

// Each grid with a new line is where its own specimen was found, and the grid that it names has a
// new line too. No other grid has changed.
spec fn follows_findings(before: State, after: State, number: Int) -> Bool {
  before.doubts.row(number) is some(doubt) and every grid: Int {
    if has_new_line(before, after, grid) {
      (any carrier: Int {
        highlights.names(before, number, doubt, carrier, grid)
          and after.grids.row(grid)?.place == before.grids.row(carrier)?.place
      })
        and any named: Int {
          highlights.names(before, number, doubt, grid, named)
            and has_new_line(before, after, named)
        }
    } else {
      identical(after.grids.row(grid), before.grids.row(grid))
    }
  }
}

spec fn is_filled(db: State, slot: Slot) -> Bool {
  any grid: Int { is_in(db, grid, slot) }
}

// Whichever doubt made them, the findings about these grids can't be used again.
spec fn uses_up_findings(before: State, after: State) -> Bool {
  every grid: Int {
    every doubt: Int {
      every found: Line {
        if has_new_line(before, after, grid) and highlights.is_finding(after, found, doubt, grid) {
          highlights.has_settling_since_finding(after, doubt, grid)
        }
      }
    }
  }
}

// Records each grid of a ring in the slot where its specimen was found.
pub inline fn put_right(edit db: State, stamp: Stamp, number: Int, ring: [Int]) {
  proved require is_open_ring(db, number, ring)
  claim succeeds == every grid in ring { (old db).grids.row(grid)?.place is some(:in_slot(_)) }
  claim if fails {
    identical(db, old db)
  } else {
    every grid: Int { has_new_line(old db, db, grid) == ring.has(grid) }
  }

  claim if succeeds { follows_findings(old db, db, number) }
  claim every slot: Slot { is_filled(db, slot) == is_filled(old db, slot) }
  claim if succeeds and bench.is_sound(old db) { uses_up_findings(old db, db) }

  slots = slots_of(db, ring)
  spec before = db
  rotate(edit db, stamp, number, ring, slots)
  proof rotating_is_no_outing(before, db, stamp, number, ring, slots)
  proof rotating_settles(before, db, stamp, number, ring, slots)
  proof rotating_keeps_slots(before, db, stamp, number, ring, slots)
  proof rotating_follows_findings(before, db, stamp, number, ring, slots)

  // A proof starts from any rows at all, so it can't know that these slots were in order.
  if not slots.all(slot => holds_one(db, slot)) { panic("each grid was alone in a real slot") }
  prove every grid: Int {
    identical(db.grids.row(grid), before.grids.row(grid))
      or (db.grids.row(grid)?.place is some(:in_slot(slot)) and holds_one(db, slot))
  }
}

fn holds_one(db: State, slot: Slot) -> Bool {
  db.has_slot(slot) and db.grids.count_by(it => it.slot, (slot.box, slot.number)) <= 1
}

// Each grid takes the slot of the one before it.
fn rotate(edit db: State, stamp: Stamp, number: Int, ring: [Int], slots: [Slot]) {
  proved require are_distinct(ring) and are_in(db, ring, slots)
  claim succeeds
  claim is_rotated(old db, db, stamp, number, ring, slots, ring.size)

  for i, grid in ring {
    invariant is_rotated(old db, db, stamp, number, ring, slots, i)

    to = slots[previous(i, ring.size)]
    last_line = ledger.write(edit db, stamp, grid, :put_right(number, slots[i], to))
    db.grids.put(grid, Grid { ..ledger.grid(db, grid), place: :in_slot(to), last_line })
  }
}
