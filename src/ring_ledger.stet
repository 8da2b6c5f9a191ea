// Finding the rings in a doubt, and putting one right, which writes a line for each of its grids.
import calls
import ../share/layouts { grid_name, Slot }
import ./doubt_ledger
import ./inspections
import ./ledger { Stamp }
import ./records { Grid }
import ./state { State }

// The ring that begins with this grid, in which each grid names the next.
pub fn ring_from(namings: Map<Int, Int>, first: Int) -> List<Int>? {
  var ring: List<Int> = [first], members = Set.of([first])
  loop {
    next = try namings.get(ring[ring.size - 1])
    if next == first and ring.size >= 2 { return ring }
    if members.has(next) { return none }
    members.add(next)
    ring.push(next)
  }
}

// Each ring begins with its lowest number, and they're in that order. A trail of findings may lead
// into a ring without being part of it.
pub fn rings_in(namings: Map<Int, Int>) -> List<List<Int>> {
  var rings = List<List<Int>>(), reached_from = Map<Int, Int>()
  for start, _ in namings {
    var grid = start
    while not reached_from.has(grid) and namings.get(grid) is some(next) {
      reached_from[grid] = start
      grid = next
    }

    if reached_from.get(grid) == start and ring_from(namings, grid)?.min() is some(lowest) {
      rings.push(ring_from(namings, lowest) else panic("a ring leads round from any of its grids"))
    }
  }

  rings.sorted()
}

// The slot of each of these grids. It fails if one is out.
pub fn slots_of(db: State, ring: [Int]) -> List<Slot> {
  ring.map(grid => match ledger.grid(db, grid).place {
    :in_slot(slot) => slot
    :out(holder, _) => fail calls.invalid(
      "{grid_name(grid)} is with {holder.name}. It has to be in a slot before this is put right."
    )
  })
}

// Records each grid of the ring that `first` is in, in the slot where its specimen was found.
pub fn put_right(edit db: State, stamp: Stamp, number: Int, first: Int) {
  namings = inspections.namings(db, number, doubt_ledger.open_doubt(db, number))
  ring = ring_from(namings, first) else fail calls.invalid("{grid_name(first)} isn't in a ring.")
  slots = slots_of(db, ring)
  for i, grid in ring {
    to = slots[if i == 0 { ring.size - 1 } else { i - 1 }]
    last_line = ledger.write(edit db, stamp, grid, :put_right(number, slots[i], to))
    db.grids.put(grid, Grid { ..ledger.grid(db, grid), place: :in_slot(to), last_line })
  }
}
