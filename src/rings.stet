// The rings that a doubt's findings make, which the manager puts right.
import calls { Seen }
import server/backend { Tx, User }
import ./access
import ./cards { GridCard, Sighting, Whereabouts }
import ./doubt_ledger
import ./highlights
import ./inspections
import ./ledger
import ./records { Line }
import ./ring_ledger
import ./roles { Role }
import ./state { State }

// A grid of a ring as the manager saw it, and the line of its finding.
pub data Link { sighting: Sighting, finding: Line? }

// The ring that she chose to put right.
pub data Ring { doubt: Int, links: List<Link> }

// `true_place` is where the grid's specimen is. `taken_by` is whoever last took the grid out of a
// slot since its finding, and so may have swapped the discs back by hand.
pub data Correction { card: GridCard, true_place: Whereabouts, taken_by: Text? }

pub data Offer { key first: Int, corrections: List<Correction>, ring: Ring }

export query of_doubt(user: User, db: State, number: Int) -> List<Offer> {
  claim if succeeds {
    every offer in result {
      every it in offer.corrections { is_last_taker(db, number, it.card.number, it.taken_by) }
    }
  }

  doubt = doubt_ledger.doubt(db, number)
  if doubt.cleared is not none { return [] }
  namings = inspections.namings(db, number, doubt)
  if namings.is_empty() { return [] }

  drawn = Map.of(cards.for_grids(db, user, namings.keys()), card => (card.number, card))
  ring_ledger.rings_in(namings).map(grids => {
    corrections = grids.map(carrier => {
      card = drawn[namings[carrier]]
      Correction {
        card,
        true_place: drawn[carrier].whereabouts,
        taken_by: last_taker(db, number, card.number),
      }
    })

    Offer {
      first: grids[0],
      corrections: corrections.sorted_by(it => it.card.number),
      ring: ring(db, number, grids),
    }
  })
}

fn last_taker(db: State, number: Int, grid: Int) -> Text? {
  claim is_last_taker(db, number, grid, result)

  found = inspections.latest_line(db, number, grid) else panic("a ring's grids have findings")
  lines = db.history.all_with_key(it => it.grid, grid).keys()
  prove every line: Line {
    if is_later_take(db, number, grid, line) { lines.has(line) }
  }

  last =
    try lines.last_where(line => line > found and db.entry(line).deed is :moved(:in_slot(_), _))
  prove is_later_take(db, number, grid, last)
  prove every line: Line {
    if is_later_take(db, number, grid, line) { line <= last }
  }

  db.entry(last).by.name
}

// Whether this line took a grid out of a slot, after the doubt's latest finding about it.
spec fn is_later_take(db: State, number: Int, grid: Int, line: Line) -> Bool {
  db.history.row(line) is some(entry)
    and entry.grid == grid
    and entry.deed is :moved(:in_slot(_), _)
    and every found: Line {
      if highlights.is_finding(db, found, number, grid) { found < line }
    }
}

spec fn is_last_taker(db: State, number: Int, grid: Int, taker: Text?) -> Bool {
  if taker is none {
    return every line: Line { not is_later_take(db, number, grid, line) }
  }

  any last: Line {
    is_later_take(db, number, grid, last)
      and db.history.row(last)?.by.name == taker
      and every line: Line {
        if is_later_take(db, number, grid, line) { line <= last }
      }
  }
}

export mutation put_right(user: User, edit db: State, edit tx: Tx, seen: Seen<Ring>) {
  claim if succeeds { user.role >= Role.manager.rank() }

  // Only grids that she saw are touched, and neither they nor their findings have changed since.
  claim every grid: Int {
    identical(db.grids.row(grid), (old db).grids.row(grid))
      or seen.value.links.any(link => is_current(old db, seen.value.doubt, link, grid))
  }

  access.check_manager(user, "put a ring right")
  number = seen.value.doubt
  first = seen.value.links.first() else fail calls.invalid("That isn't a ring.")
  changed = "These grids' places, labels or findings have changed since you looked. Check them."
  grids = ring_ledger.ring_of(db, number, first.sighting.number) else fail calls.invalid(changed)

  // Taking a grid out is a change too, but she needs to hear who has it.
  _ = ring_ledger.slots_of(db, grids)
  seen.check_unchanged(ring(db, number, grids), message: changed)
  ring_ledger.put_right(edit db, access.stamp(db, tx), number, grids)
}

spec fn is_current(db: State, number: Int, link: Link, grid: Int) -> Bool {
  link.sighting.number == grid
    and db.grids.row(grid)?.last_line == link.sighting.last_line
    and link.finding == inspections.latest_line(db, number, grid)
}

fn ring(db: State, number: Int, grids: [Int]) -> Ring {
  claim if succeeds {
    result.doubt == number
      and every grid in grids { result.links.any(link => is_current(db, number, link, grid)) }
  }

  links = grids.map(grid => Link {
    sighting: Sighting { number: grid, last_line: ledger.grid(db, grid).last_line },
    finding: inspections.latest_line(db, number, grid),
  })

  Ring { doubt: number, links }
}
