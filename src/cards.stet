// What the page is told about a grid, wherever it shows one.
import server/backend { User }
import ../share/findings { Mark }
import ../share/layouts { Slot }
import ../share/texts { Label }
import ./access
import ./highlights
import ./inspections
import ./ledger
import ./records { Doubt, Line, Person, Place }
import ./state { State }

// `from` is the slot that it came out of, which a newly registered grid doesn't have.
pub data Loan { holder: Text, is_mine: Bool, since: Moment, from: Slot? }

pub type Whereabouts = in_slot(slot: Slot) | out(loan: Loan) | thrown_away(by: Text)

// A grid as someone saw it, which they send with a move. Its place wouldn't do, since it may have
// left that and come back.
pub data Sighting { number: Int, last_line: Line }

pub data GridCard {
  key number: Int,
  label: Label,
  whereabouts: Whereabouts,
  mark: Mark,
  sighting: Sighting,
}

pub spec fn are_marked_right(db: State, cards: [GridCard]) -> Bool {
  every card in cards { card.mark == highlights.mark_of(db, card.number) }
}

pub fn for_grids(db: State, user: User, numbers: [Int]) -> List<GridCard> {
  claim if succeeds {
    result.map(card => card.number) == numbers and are_marked_right(db, result)
  }

  viewer = access.person(db, user.id)
  marked = marks(db)
  numbers.map(number => {
    grid = ledger.grid(db, number)
    GridCard {
      number,
      label: grid.label,
      whereabouts: whereabouts(db, viewer, grid.place),
      mark: marked.get(number) else :unmarked,
      sighting: Sighting { number, last_line: grid.last_line },
    }
  })
}

pub fn for_grid(db: State, user: User, number: Int) -> GridCard { for_grids(db, user, [number])[0] }

fn whereabouts(db: State, viewer: Person, place: Place) -> Whereabouts {
  match place {
    :in_slot(slot) => :in_slot(slot)
    :out(holder, since) => {
      start = db.entry(since)
      :out(Loan {
        holder: holder.name,
        is_mine: holder == viewer,
        since: start.at,
        from: start.deed.slot(),
      })
    }
    :thrown_away(by) => :thrown_away(by.name)
  }
}

// The most serious mark that the doubts give to each grid.
pub fn marks(db: State) -> Map<Int, Mark> {
  claim every grid: Int {
    (result.get(grid) else :unmarked) == highlights.mark_of(db, grid)
  }

  claim every _, mark in result { mark != :unmarked }

  // A grid that nobody has inspected for a doubt never looks safe, whatever others have found.
  claim every number: Int {
    if db.doubts.row(number) is some(doubt) and doubt.cleared is none {
      result.get(doubt.grid) == some(:suspect)
        and every grid in doubt.short_list + doubt.from_widening.keys() {
          result.has(grid) or doubt.findings.has(grid)
        }
    }
  }

  // Nor does one that's known to be wrong, cleared or not, until something has settled that.
  claim every number: Int {
    every grid: Int {
      every found: Line {
        if db.doubts.row(number) is some(doubt)
            and highlights.has_finding_of_wrong(doubt, grid)
            and highlights.is_finding(db, found, number, grid) {
          result.has(grid) or any line: Line { line > found and highlights.settles(db, line, grid) }
        }
      }
    }
  }

  // Nobody's grid is marked without a doubt that says why.
  claim every grid, _ in result {
    highlights.is_wrong_in_any_cleared_doubt(db, grid) or any number: Int {
      db.doubts.row(number) is some(doubt)
        and doubt.cleared is none
        and (doubt.grid == grid
          or highlights.is_wrong_in_doubt(db, number, doubt, grid)
          or (any other: Int { highlights.names(db, number, doubt, other, grid) })
          or ((doubt.short_list.has(grid) or doubt.from_widening.has(grid))
            and not doubt.findings.has(grid)))
    }
  }

  var marked = lasting_marks(db)
  open = db.open_doubts()
  for done, number in open {
    invariant every grid, mark in marked { highlights.is_given(db, grid, mark) }
    invariant every grid: Int {
      if highlights.is_wrong_in_any_cleared_doubt(db, grid) {
        seriousness(marked, grid) >= Int(Mark.wrong)
      }
    }

    invariant every earlier in open[..done] {
      db.doubts.row(earlier) is some(seen) and shows(db, marked, earlier, seen)
    }

    doubt = db.doubts.get(number) else panic("the index only has rows that exist")
    add_marks(db, edit marked, number, doubt)
  }

  marked
}

// The marks that cleared doubts give.
fn lasting_marks(db: State) -> Map<Int, Mark> {
  claim every grid: Int {
    result.has(grid) == highlights.is_wrong_in_any_cleared_doubt(db, grid)
  }

  claim every _, mark in result { mark is :wrong }

  Map.of(inspections.wrong_grids_in_cleared_doubts(db), grid => (grid, Mark.wrong))
}

spec fn seriousness(marked: Map<Int, Mark>, grid: Int) -> Int {
  Int(marked.get(grid) else :unmarked)
}

// Whether each grid has the mark that this doubt gives it, or a more serious one.
spec fn shows(db: State, marked: Map<Int, Mark>, number: Int, doubt: Doubt) -> Bool {
  every grid: Int {
    every mark: Mark {
      if highlights.gives(db, number, doubt, grid, mark) { seriousness(marked, grid) >= Int(mark) }
    }
  }
}

fn add_marks(db: State, edit marked: Map<Int, Mark>, number: Int, doubt: Doubt) {
  proved require doubt.cleared is none
  claim shows(db, marked, number, doubt)
  claim every grid: Int { seriousness(marked, grid) >= seriousness(old marked, grid) }
  claim every grid, mark in marked {
    (old marked).get(grid) == mark or highlights.gives(db, number, doubt, grid, mark)
  }

  mark_each(edit marked, [doubt.grid], :suspect)
  mark_each(edit marked, inspections.wrong_grids_in_doubt(db, number, doubt), :wrong)
  mark_each(edit marked, inspections.to_inspect(db, number, doubt), :to_inspect)
}

fn mark_each(edit marked: Map<Int, Mark>, grids: [Int], mark: Mark) {
  claim every grid in grids { seriousness(marked, grid) >= Int(mark) }
  claim every grid: Int { seriousness(marked, grid) >= seriousness(old marked, grid) }
  claim every grid, given in marked {
    (old marked).get(grid) == given or (given == mark and grids.has(grid))
  }

  for grid in grids {
    if Int(mark) > Int(marked.get(grid) else :unmarked) { marked[grid] = mark }
  }
}
