// When grids were out of their boxes, and which were out together. All of it is read from the
// history and from where the grids are now, so there's no second record to fall out of step.
part proofs/outings

import ./bench
import ./records { Entry, Grid, Line }
import ./state { State }

// `ended` is none while the grid is still out.
pub data Outing { grid: Int, began: Line, ended: Line? }

// The stretch of history between two lines.
pub data Span { from: Line, until: Line }

// An outing as it stood at `line`, which cuts it short if it was still going on.
pub fn Outing.as_of(self, line: Line) -> Span {
  Span { from: @began, until: min(@ended else line, line) }
}

pub fn Outing.is_cut_short(self, line: Line) -> Bool { @as_of(line).until == line }

// The outing that a line ends, if it puts a grid in a slot or throws it away.
fn ended_by(line: Line, entry: Entry) -> Outing? {
  (:moved(:out(_, began), :in_slot(_)) | :threw_away(began, _)) = entry.deed else return none
  Outing { grid: entry.grid, began, ended: line }
}

fn under_way(number: Int, grid: Grid) -> Outing? {
  :out(_, began) = grid.place else return none
  Outing { grid: number, began, ended: none }
}

// Whether the rows tell of this outing.
spec fn is_said(db: State, outing: Outing) -> Bool {
  if outing.ended is some(ended) {
    bench.is_said_ended(db, outing.grid, outing.began, ended)
  } else {
    bench.is_said_out(db, outing.grid, outing.began)
  }
}

pub spec fn are_all_before(db: State, outings: [Outing], number: Int, line: Line) -> Bool {
  (every outing in outings {
    outing.grid == number and outing.began < line and is_said(db, outing)
  })
    and every outing: Outing {
      if outing.grid == number and outing.began < line and is_said(db, outing) {
        outings.has(outing)
      }
    }
}

pub spec fn is_latest_first(outings: [Outing]) -> Bool {
  every j in 0..outings.size {
    every i in 0..j { outings[i].began > outings[j].began }
  }
}

// A grid's outings that began before `line`, latest first. Its registration began one.
pub fn of_grid(db: State, number: Int, line: Line) -> List<Outing> {
  claim are_all_before(db, result, number, line)
  claim if bench.is_sound(db) { is_latest_first(result) }

  var outings = finished_by(db, number)
  prove every outing in outings {
    if bench.is_sound(db) {
      bench.stays_out(db, number, outing.began, outing.ended else 0)
        and bench.ends_outing(db, number, outing.ended else 0)
    }
  }

  prove if bench.is_sound(db) { is_latest_first(outings) }
  if db.grids.get(number) is some(grid) and under_way(number, grid) is some(current) {
    prove if bench.is_sound(db) {
      bench.stays_out(db, number, current.began, db.history.size() + 1)
    }

    prove every outing in outings {
      if bench.is_sound(db) { outing.began < current.began }
    }

    outings.insert(0, current)
  }

  prove if bench.is_sound(db) { is_latest_first(outings) }
  outings.filter(outing => outing.began < line)
}

// The outings that a grid has finished, latest first.
fn finished_by(db: State, number: Int) -> List<Outing> {
  claim every outing in result {
    outing.grid == number and outing.ended is not none and is_said(db, outing)
  }

  claim every outing: Outing {
    if outing.grid == number and outing.ended is not none and is_said(db, outing) {
      result.has(outing)
    }
  }

  claim every j in 0..result.size {
    every i in 0..j { (result[i].ended else 0) > (result[j].ended else 0) }
  }

  lines = db.history.all_with_key(it => it.grid, number).reversed().to_list()
  prove every pair in lines {
    db.history.row(pair.0) is some(entry) and identical(entry, pair.1)
  }

  prove every pair in lines { pair.1.grid == number }
  prove every line: Int {
    if db.history.row(line) is some(entry) and entry.grid == number {
      lines.any(pair => pair.0 == line and identical(pair.1, entry))
    }
  }

  prove every j in 0..lines.size {
    every i in 0..j { lines[i].0 > lines[j].0 }
  }

  lines.filter_map(((at, entry)) => ended_by(at, entry))
}

spec fn overlaps(outing: Outing, span: Span) -> Bool {
  outing.began < span.until and (outing.ended is none or (outing.ended else 0) > span.from)
}

// Whether the rows tell of an outing of this grid that overlaps the span.
spec fn is_said_out_in(db: State, grid: Int, span: Span) -> Bool {
  any outing: Outing {
    outing.grid == grid and is_said(db, outing) and overlaps(outing, span)
  }
}

// Every outing that overlaps the span.
pub fn during(db: State, span: Span) -> List<Outing> {
  claim every outing: Outing {
    result.has(outing) == (is_said(db, outing) and overlaps(outing, span))
  }

  finished(db, span) + unfinished(db, span)
}

fn finished(db: State, span: Span) -> List<Outing> {
  claim every outing: Outing {
    result.has(outing)
      == (outing.ended is not none and is_said(db, outing) and overlaps(outing, span))
  }

  since_start = db.history.all().after(span.from).to_list()
  prove every pair in since_start {
    pair.0 > span.from and db.history.row(pair.0) is some(entry) and identical(entry, pair.1)
  }

  prove every line: Int {
    if line > span.from and db.history.row(line) is some(entry) {
      since_start.any(pair => pair.0 == line and identical(pair.1, entry))
    }
  }

  since_start
    .filter_map(((line, entry)) => ended_by(line, entry))
    .filter(it => it.began < span.until)
}

fn unfinished(db: State, span: Span) -> List<Outing> {
  claim every outing: Outing {
    result.has(outing) == (outing.ended is none and is_said(db, outing) and overlaps(outing, span))
  }

  grids = db.grids.all().to_list()
  prove every number: Int {
    if db.grids.row(number) is some(grid) {
      grids.any(pair => pair.0 == number and identical(pair.1, grid))
    }
  }

  grids.filter_map(((number, grid)) => under_way(number, grid)).filter(it => it.began < span.until)
}

// The numbers of the other grids that were out at any point in the span, each once and in order.
pub fn others_out(db: State, suspect: Int, span: Span) -> List<Int> {
  // No grid that could have been swapped with the suspect is missed, and none is listed for
  // nothing.
  claim every number: Int {
    result.has(number) == (number != suspect and is_said_out_in(db, number, span))
  }

  claim every i in 1..result.size { result[i - 1] < result[i] }

  var others = List<Int>()
  outings = during(db, span)
  for done, outing in outings {
    invariant every number: Int {
      others.has(number) == (number != suspect and outings[..done].any(it => it.grid == number))
    }

    invariant every j in 0..others.size {
      every i in 0..j { others[i] != others[j] }
    }

    if outing.grid != suspect and not others.has(outing.grid) { others.push(outing.grid) }
  }

  others.sorted()
}

pub data ShortList { grids: List<Int>, covers_two_outings: Bool }

// For a doubt that's raised at `line`, the other grids that were out during the suspect's last
// outing, and during the one before if the last is still under way.
pub fn short_list(db: State, suspect: Int, line: Line) -> ShortList {
  claim if bench.is_sound(db) {
    every grid: Int {
      result.grids.has(grid) == bench.belongs_on_list(db, grid, suspect, line)
    }
  }

  // Someone who reports the grid under the beam is never left unwarned of another on the bench.
  claim if db.grids.row(suspect)?.place is some(:out(_, began)) and began < line {
    every other: Outing {
      if other.grid != suspect
          and other.ended is none
          and is_said(db, other)
          and other.began < line {
        result.grids.has(other.grid)
      }
    }
  }

  outings = of_grid(db, suspect, line)
  last = outings.first() else panic("registering a grid begins an outing")
  covers_two_outings = outings.size > 1 and last.is_cut_short(line)
  proof cut_short_if_still_out(db, suspect, outings, line)
  proof none_before_the_first(db, suspect, outings, line)

  met = last_companions(db, suspect, line)
  earlier = if covers_two_outings { last_companions(db, suspect, last.began) } else { [] }
  ShortList {
    grids: (met + earlier.filter(grid => not met.has(grid))).sorted(),
    covers_two_outings,
  }
}

// The other grids that were out during the last outing that the suspect began before `line`.
fn last_companions(db: State, suspect: Int, line: Line) -> List<Int> {
  claim if bench.is_sound(db) {
    every grid: Int {
      result.has(grid) == bench.shares_last_outing(db, grid, suspect, line)
    }
  }

  outings = of_grid(db, suspect, line)
  proof never_out_if_none(db, suspect, outings, line)
  last = outings.first() else return []
  proof latest_gives_companions(db, suspect, outings, line)
  others_out(db, suspect, last.as_of(line))
}

// Each other grid that was out during any of a suspect's `outings` before the report, as far as the
// one at `back`, with the position of the latest that it shared.
pub fn met_since(
  db: State,
  suspect: Int,
  outings: [Outing],
  back: Int,
  report: Line,
) -> Map<Int, Int> {
  proved require 0 <= back < outings.size and are_all_before(db, outings, suspect, report)
  proved require if bench.is_sound(db) { is_latest_first(outings) }
  claim if bench.is_sound(db) {
    every grid: Int {
      result.has(grid) == bench.are_out_together(db, grid, suspect, outings[back].began, report)
    }
  }

  // A suspect may have had thousands of outings, so this reads the history once for them all.
  spans = outings[..back + 1].map(outing => outing.as_of(report))
  others = during(db, Span { from: outings[back].began, until: report })
  met = latest_overlaps(others, suspect, spans)
  prove every grid: Int {
    if bench.is_sound(db) {
      met.has(grid) == bench.are_out_together(db, grid, suspect, outings[back].began, report)
    }
  } by {
    if bench.is_sound(db) {
      overlaps_give_companions(db, grid, suspect, outings, spans, others, report)
    }
  }

  met
}

spec fn run_backward(spans: [Span]) -> Bool {
  every j in 0..spans.size {
    every i in 0..j {
      spans[j].from < spans[j].until <= spans[i].from < spans[i].until
    }
  }
}

spec fn has_overlap(others: [Outing], grid: Int, spans: [Span]) -> Bool {
  any outing in others {
    outing.grid == grid and any span in spans { overlaps(outing, span) }
  }
}

fn latest_overlaps(others: [Outing], suspect: Int, spans: [Span]) -> Map<Int, Int> {
  claim if run_backward(spans) {
    every grid: Int {
      result.has(grid) == (grid != suspect and has_overlap(others, grid, spans))
    }
  }

  var met = Map<Int, Int>()
  for outing in others {
    if outing.grid != suspect and latest_overlap(outing, spans) is some(back) {
      met[outing.grid] = min(back, met.get(outing.grid) else back)
    }
  }

  met
}

fn latest_overlap(outing: Outing, spans: [Span]) -> Int? {
  claim if run_backward(spans) {
    (result is not none) == any span in spans { overlaps(outing, span) }
  }

  back = spans.partition_point(span => outing.ended is some(ended) and ended <= span.from)
  if spans.get(back) is some(span) and outing.began < span.until { back } else { none }
}
