// What passing a ring's slots round does to the rows, and what follows from that.
part of ring_ledger

// Whether the first `count` grids of the ring have their new slots and their lines, and nothing
// else has changed.
spec fn is_rotated(
  before: State,
  after: State,
  stamp: Stamp,
  number: Int,
  ring: [Int],
  slots: [Slot],
  count: Int,
) -> Bool {
  last = before.history.size()
  count <= ring.size
    and are_in(before, ring, slots)
    and after.history.size() == last + count
    and (every i in 0..count {
      to = slots[previous(i, ring.size)]
      before.grids.row(ring[i]) is some(was)
        and after.grids.row(ring[i]) is some(now)
        and now.place == :in_slot(to)
        and now.last_line == last + 1 + i
        and now.first_line == was.first_line
        and identical(now.label, was.label)
    })
    and (every line: Int {
      if last < line <= last + count {
        i = line - last - 1
        before.history.row(line) is none
          and after.history.row(line) is some(entry)
          and entry.at == stamp.at
          and entry.by == stamp.by
          and entry.grid == ring[i]
          and entry.deed == :put_right(number, slots[i], slots[previous(i, ring.size)])
      } else {
        identical(after.history.row(line), before.history.row(line))
      }
    })
    and every grid: Int {
      ring[..count].has(grid) or identical(after.grids.row(grid), before.grids.row(grid))
    }
}

spec fn following(i: Size, size: Size) -> Int {
  if i + 1 == size { 0 } else { i + 1 }
}

proof fn rotating_is_no_outing(
  before: State,
  after: State,
  stamp: Stamp,
  number: Int,
  ring: [Int],
  slots: [Slot],
) {
  require is_rotated(before, after, stamp, number, ring, slots, ring.size)
  claim if bench.is_sound(before) { bench.is_sound(after) }

  prove every grid: Int {
    every line: Line {
      bench.comes_out(after, grid, line) == bench.comes_out(before, grid, line)
        and bench.ends_outing(after, grid, line) == bench.ends_outing(before, grid, line)
        and bench.is_said_out(after, grid, line) == bench.is_said_out(before, grid, line)
        and every ended: Line {
          bench.is_said_ended(after, grid, line, ended)
            == bench.is_said_ended(before, grid, line, ended)
        }
    }
  }
}

proof fn rotating_settles(
  before: State,
  after: State,
  stamp: Stamp,
  number: Int,
  ring: [Int],
  slots: [Slot],
) {
  require is_rotated(before, after, stamp, number, ring, slots, ring.size)
  claim every grid: Int { has_new_line(before, after, grid) == ring.has(grid) }
  claim if bench.is_sound(before) { uses_up_findings(before, after) }
}

proof fn rotating_keeps_slots(
  before: State,
  after: State,
  stamp: Stamp,
  number: Int,
  ring: [Int],
  slots: [Slot],
) {
  require is_rotated(before, after, stamp, number, ring, slots, ring.size)
  claim every slot: Slot { is_filled(after, slot) == is_filled(before, slot) }
  claim every grid in ring {
    after.grids.row(grid)?.place is some(:in_slot(slot)) and slots.has(slot)
  }

  prove every i in 0..ring.size { is_in(after, ring[following(i, ring.size)], slots[i]) }
  prove every slot in slots { is_filled(before, slot) and is_filled(after, slot) }
}

proof fn rotating_follows_findings(
  before: State,
  after: State,
  stamp: Stamp,
  number: Int,
  ring: [Int],
  slots: [Slot],
) {
  require is_rotated(before, after, stamp, number, ring, slots, ring.size)
  require every grid: Int { has_new_line(before, after, grid) == ring.has(grid) }
  require before.doubts.row(number) is some(doubt) and every i in 0..ring.size {
    highlights.names(before, number, doubt, ring[previous(i, ring.size)], ring[i])
  }

  claim follows_findings(before, after, number)

  // This is what `rules.rings_are_whole` looks at.
  claim every line: Line {
    if before.history.row(line) is none and after.history.row(line) is some(entry) {
      before.doubts.row(number) is some(doubt)
        and entry.deed is :put_right(told, from, _)
        and told == number
        and doubt.findings.get(entry.grid) is some(:specimen_of(named))
        and not highlights.has_settling_since_finding(before, number, entry.grid)
        and after.grids.row(named) is some(next)
        and next.place == :in_slot(from)
        and before.history.row(next.last_line) is none
        and after.history.row(next.last_line) is some(its)
        and its.grid == named
        and its.deed is :put_right(also_told, _, _)
        and also_told == number
    }
  }

  prove every i in 0..ring.size {
    next = following(i, ring.size)
    before.doubts.row(number) is some(doubt)
      and previous(next, ring.size) == i
      and highlights.names(before, number, doubt, ring[i], ring[next])
      and has_new_line(before, after, ring[next])
      and is_in(after, ring[next], slots[i])
      and after.grids.row(ring[i])?.place == before.grids.row(ring[previous(i, ring.size)])?.place
  }
}
