// The lemmas that lead from what the rows say of outings to when grids were really out.
part of outings

// The grids that overlap a suspect's latest outing are those that were really out with it.
proof fn latest_gives_companions(db: State, suspect: Int, outings: [Outing], report: Line) {
  require outings.size > 0 and are_all_before(db, outings, suspect, report)
  require if bench.is_sound(db) { is_latest_first(outings) }

  spec span = outings[0].as_of(report)
  claim every grid: Int {
    if bench.is_sound(db) {
      bench.shares_last_outing(db, grid, suspect, report)
        == (grid != suspect and is_said_out_in(db, grid, span))
    }
  } by {
    none_began_later(db, suspect, outings, report)
    latest_is_last(db, outings[0], report)
    overlaps_if_out(db, grid, span)
  }
}

// A report cuts the latest outing short just if the grid is still out.
proof fn cut_short_if_still_out(db: State, grid: Int, outings: [Outing], report: Line) {
  require outings.size > 0 and are_all_before(db, outings, grid, report)
  require if bench.is_sound(db) { is_latest_first(outings) }
  claim if bench.is_sound(db) {
    every began: Line {
      bench.stays_out(db, grid, began, report)
        == (began == outings[0].began and outings[0].is_cut_short(report))
    }
  } by {
    none_began_later(db, grid, outings, report)
  }
}

proof fn never_out_if_none(db: State, grid: Int, outings: [Outing], report: Line) {
  require are_all_before(db, outings, grid, report)
  claim if bench.is_sound(db) and outings.is_empty() {
    every line: Line {
      if line < report { not bench.comes_out(db, grid, line) }
    }
  } by {
    none_is_missed(db, grid, outings, report)
  }
}

// A grid that has had just one outing didn't come out before that.
proof fn none_before_the_first(db: State, grid: Int, outings: [Outing], report: Line) {
  require are_all_before(db, outings, grid, report)
  claim if bench.is_sound(db) and outings.size == 1 {
    every line: Line {
      if line < outings[0].began { not bench.comes_out(db, grid, line) }
    }
  } by {
    none_is_missed(db, grid, outings, report)
  }
}

spec fn is_last_outing(db: State, grid: Int, span: Span, report: Line) -> Bool {
  span.from < span.until and every line: Line {
    bench.is_on_last_outing(db, grid, line, report) == (span.from <= line < span.until)
  }
}

// A grid didn't come out again between the start of its latest outing and the report.
proof fn none_began_later(db: State, grid: Int, outings: [Outing], report: Line) {
  require bench.is_sound(db) and outings.size > 0
  require are_all_before(db, outings, grid, report) and is_latest_first(outings)
  claim every line: Line {
    if outings[0].began < line < report { not bench.comes_out(db, grid, line) }
  }

  prove every outing in outings { outing.began <= outings[0].began }

  none_is_missed(db, grid, outings, report)
}

// Each time that the grid came out before the report began one of these outings.
proof fn none_is_missed(db: State, grid: Int, outings: [Outing], report: Line) {
  require bench.is_sound(db) and are_all_before(db, outings, grid, report)
  claim every line: Line {
    if line < report and bench.comes_out(db, grid, line) { outings.any(it => it.began == line) }
  }

  prove every began: Line {
    if began < report and bench.is_said_out(db, grid, began) {
      outings.has(Outing { grid, began, ended: none })
    }
  }

  prove every began: Line {
    every ended: Line {
      if began < report and bench.is_said_ended(db, grid, began, ended) {
        outings.has(Outing { grid, began, ended })
      }
    }
  }
}

// So that outing, cut short by the report, is just the lines of its last.
proof fn latest_is_last(db: State, last: Outing, report: Line) {
  require bench.is_sound(db) and is_said(db, last) and last.began < report
  require every line: Line {
    if last.began < line < report { not bench.comes_out(db, last.grid, line) }
  }

  claim is_last_outing(db, last.grid, last.as_of(report), report)
}

// The rows say that a grid's outing overlaps a span just if it was out at some line of that span.
proof fn overlaps_if_out(db: State, grid: Int, span: Span) {
  require bench.is_sound(db) and span.from < span.until
  claim is_said_out_in(db, grid, span) == is_out_in(db, grid, span)

  prove every outing: Outing {
    if outing.grid == grid and is_said(db, outing) and overlaps(outing, span) {
      bench.is_out(db, grid, max(outing.began, span.from))
    }
  }

  prove every began: Line {
    if began < span.until and bench.is_said_out(db, grid, began) {
      outing = Outing { grid, began, ended: none }
      is_said(db, outing) and overlaps(outing, span)
    }
  }

  prove every began: Line {
    every ended: Line {
      if began < span.until and ended > span.from and bench.is_said_ended(db, grid, began, ended) {
        outing = Outing { grid, began, ended }
        is_said(db, outing) and overlaps(outing, span)
      }
    }
  }
}

spec fn is_out_in(db: State, grid: Int, span: Span) -> Bool {
  any line: Line {
    span.from <= line < span.until and bench.is_out(db, grid, line)
  }
}

// ## Widening

// A suspect's outings, as far back as `spans` goes, are just the lines at which it was out.
proof fn spans_are_times_out(
  db: State,
  suspect: Int,
  outings: [Outing],
  spans: [Span],
  report: Line,
) {
  require bench.is_sound(db)
    and are_all_before(db, outings, suspect, report)
    and is_latest_first(outings)
  require 0 < spans.size <= outings.size
  require every i in 0..spans.size { spans[i] == outings[i].as_of(report) }

  spec from = outings[spans.size - 1].began
  claim run_backward(spans)
  claim every span in spans { from <= span.from < span.until <= report }
  claim every line: Line {
    (from <= line < report and bench.is_out(db, suspect, line))
      == any span in spans { span.from <= line < span.until }
  }

  none_is_missed(db, suspect, outings, report)
}

// So the grids whose outings overlap those are the ones that were really out with it.
proof fn overlaps_give_companions(
  db: State,
  grid: Int,
  suspect: Int,
  outings: [Outing],
  spans: [Span],
  others: [Outing],
  report: Line,
) {
  require bench.is_sound(db)
    and are_all_before(db, outings, suspect, report)
    and is_latest_first(outings)
  require 0 < spans.size <= outings.size
  require every i in 0..spans.size { spans[i] == outings[i].as_of(report) }

  spec from = outings[spans.size - 1].began

  require every outing in others { is_said(db, outing) }
  require every outing: Outing {
    if is_said(db, outing) and overlaps(outing, Span { from, until: report }) { others.has(outing) }
  }

  claim run_backward(spans)
  claim (grid != suspect and has_overlap(others, grid, spans))
    == bench.are_out_together(db, grid, suspect, from, report)

  spans_are_times_out(db, suspect, outings, spans, report)
  prove every span in spans {
    (any outing in others { outing.grid == grid and overlaps(outing, span) })
      == is_out_in(db, grid, span)
  } by {
    overlaps_if_out(db, grid, span)
  }
}
