// When grids were out of their boxes, and which were out together. All of it is read from the
// history and from where the grids are now, so there's no second record to fall out of step.
import ./records { Entry, Line }
import ./state { State }

// `ended` is none while the grid is still out.
pub data Outing { grid: Int, began: Line, ended: Line? }

// The stretch of history between two lines.
pub data Span { from: Line, until: Line }

// An outing as it stood at `line`, which cuts it short if it was still going on.
pub fn Outing.as_of(self, line: Line) -> Span {
  Span { from: @began, until: min(@ended else line, line) }
}

// The outing that a line ends, if it puts a grid in a slot.
fn ended_by(line: Line, entry: Entry) -> Outing? {
  :moved(:out(_, began), :in_slot(_)) = entry.deed else return none
  Outing { grid: entry.grid, began, ended: line }
}

// A grid's outings that began before `line`, latest first. Its registration began one.
pub fn of_grid(db: State, number: Int, line: Line) -> List<Outing> {
  var outings = List<Outing>()
  if db.grids.get(number)?.place is some(:out(_, began)) {
    outings.push(Outing { grid: number, began, ended: none })
  }

  for row in db.history.all_with_key(it => it.grid, number).reversed() {
    if ended_by(row.key(), row.value()) is some(outing) { outings.push(outing) }
  }

  outings.filter(outing => outing.began < line)
}

// Every outing that overlaps the span.
pub fn during(db: State, span: Span) -> List<Outing> {
  var outings = List<Outing>()
  for row in db.history.all().after(span.from) {
    if ended_by(row.key(), row.value()) is some(outing) and outing.began < span.until {
      outings.push(outing)
    }
  }

  for row in db.grids.all() {
    if row.value().place is :out(_, began) and began < span.until {
      outings.push(Outing { grid: row.key(), began, ended: none })
    }
  }

  outings
}

// The numbers of the other grids that were out at any point in the span, each once and in order.
pub fn others_out(db: State, suspect: Int, span: Span) -> List<Int> {
  var others = List<Int>()
  for outing in during(db, span) {
    if outing.grid != suspect and not others.has(outing.grid) { others.push(outing.grid) }
  }

  others.sorted()
}

// The other grids that were out during a grid's last outing, for a doubt that's raised at `line`.
pub fn short_list(db: State, suspect: Int, line: Line) -> List<Int> {
  last = of_grid(db, suspect, line).first() else panic("registering a grid begins an outing")
  others_out(db, suspect, last.as_of(line))
}
