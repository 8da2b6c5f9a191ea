// The longer tests that `State.rules` makes of each row that has changed. They share no code with
// ledger.stet, so that a slip there is caught here.
import ./records { Doubt, Entry, Grid, Line, Place }
import ./state { State }

// Whether a new line of history says just what has happened to this grid.
pub fn is_recorded(before: State, after: State, number: Int, old_grid: Grid?, grid: Grid) -> Bool {
  entry = new_entry(before, after, number, grid.last_line) else return false
  was = old_grid else return is_newcomer_recorded(before, after, number, grid, entry)
  if grid.first_line != was.first_line { return false }
  (entry.deed == :moved(was.place, grid.place) and grid.label == was.label)
    or (entry.deed == :relabeled(was.label, grid.label) and grid.place == was.place)
}

// A grid may be registered and put away in one change, so this looks at its first and last lines.
fn is_newcomer_recorded(before: State, after: State, number: Int, grid: Grid, last: Entry) -> Bool {
  first = new_entry(before, after, number, grid.first_line) else return false
  first.deed == :registered(grid.label) and match last.deed {
    :moved(_, to) => grid.place == to
    else => grid.place == :out(first.by, grid.first_line)
  }
}

fn new_entry(before: State, after: State, number: Int, line: Line) -> Entry? {
  entry = try after.history.get(line)
  if entry.grid == number and not before.history.has(line) { entry } else { none }
}

// A grid is taken by the person who then has it, and put back by the person who had it. Its outing
// begins when it leaves a slot, and goes on if it changes hands.
pub fn is_own_move(line: Line, entry: Entry) -> Bool {
  :moved(from, to) = entry.deed else return true
  match (from, to) {
    (:in_slot(_), :in_slot(_)) => false
    (:in_slot(_), :out(taker, since)) => taker == entry.by and since == line
    (:out(_, began), :out(taker, since)) => taker == entry.by and since == began
    (:out(holder, _), :in_slot(_)) => holder == entry.by
  }
}

// Whether a line is about a real grid, and any move or new label that it tells of is real too. A
// grid that's new in this change may have made several moves.
pub fn has_happened(before: State, after: State, entry: Entry) -> Bool {
  grid = after.grids.get(entry.grid) else return false
  was = before.grids.get(entry.grid) else return true
  match entry.deed {
    :registered(_) => false
    :moved(from, to) => from == was.place and to == grid.place
    :relabeled(from, to) => from == was.label and to == grid.label
    else => true
  }
}

pub fn is_same_report(was: Doubt, doubt: Doubt) -> Bool {
  doubt.grid == was.grid and doubt.raised == was.raised and doubt.short_list == was.short_list
}
