// Which grids should be highlighted, and how, from NOTES.md. This is only for proofs, which hold
// src/cards.stet to it.
import ../share/findings { Mark }
import ./records { Doubt }
import ./state { State }

// Whether a doubt gives a grid this mark.
pub spec fn gives(doubt: Doubt, grid: Int, mark: Mark) -> Bool {
  doubt.cleared is none and match mark {
    :suspect => grid == doubt.grid
    :wrong => doubt.findings.get(grid) == some(:wrong)
    :to_inspect => doubt.short_list.has(grid) and doubt.findings.get(grid) is none
    :unmarked => false
  }
}

pub spec fn is_given(db: State, grid: Int, mark: Mark) -> Bool {
  any number: Int {
    db.doubts.row(number) is some(doubt) and gives(doubt, grid, mark)
  }
}

// The most serious mark that any doubt gives it. The order is spelled out, since the code takes it
// from the order of Mark's rows.
pub spec fn mark_of(db: State, grid: Int) -> Mark {
  if is_given(db, grid, :suspect) { return :suspect }
  if is_given(db, grid, :wrong) { return :wrong }
  if is_given(db, grid, :to_inspect) { :to_inspect } else { :unmarked }
}
