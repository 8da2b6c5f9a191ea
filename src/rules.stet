// The tests behind `State.rules`, each of which looks at the rows that a change has touched. They
// share no code with the ledgers, so that a slip there is caught here.
import server/saved_state { Tx }
import ../share/findings { Finding }
import ../share/texts { has_words }
import ./names
import ./records { Deed, Doubt, Entry, Grid, Line }
import ./replay
import ./roles
import ./state { State }

// ## People and boxes

pub fn names_are_own(before: State, after: State, tx: Tx) -> Bool {
  roles.is_manager(tx.role) or after.names.all_changes(before.names, (id, _, _) => id == tx.user_id)
}

pub fn names_are_distinct(before: State, after: State) -> Bool {
  after.names.all_new_values(
    before.names,
    name => name,
    name => after.names.all().values().count(it => names.key_of(it) == names.key_of(name)) == 1,
  )
}

pub fn boxes_stay(before: State, after: State, tx: Tx) -> Bool {
  after.boxes.all_changes(before.boxes, (_, old_box, new_box) => {
    roles.is_manager(tx.role) and (old_box is none or old_box?.kind == new_box?.kind)
  })
}

// ## Words

pub fn new_texts_have_words(before: State, after: State) -> Bool {
  after.names.all_new_values(before.names, name => name, name => has_words(name))
    and after.boxes.all_new_values(before.boxes, box => box.name, name => has_words(name))
    and after.history.all_changes(before.history, (_, _, added) => {
      entry = added else return true
      match entry.deed {
        :registered(label) | :relabeled(_, label) => has_words(label.specimen)
        :noted(text) | :doubted(_, text) | :cleared(_, text) | :threw_away(_, text) =>
          has_words(text)
        :moved(_, _) | :inspected(_, _) | :withdrew(_, _) | :widened(_, _) | :put_right(_, _, _) =>
          true
      }
    })
}

// ## Grids

pub fn grids_stay(before: State, after: State) -> Bool {
  after.grids.all_changes(before.grids, (_, _, grid) => grid is not none)
}

pub fn slots_fit(before: State, after: State) -> Bool {
  after.grids.all_new_values(
    before.grids,
    grid => grid.place,
    place => {
      :in_slot(slot) = place else return true
      after.boxes.get(slot.box) is some(box)
        and 1 <= slot.number <= box.kind.slot_count
        and after.grids.count_by(it => it.slot, (slot.box, slot.number)) <= 1
    },
  )
}

pub fn thrown_away_stay(before: State, after: State) -> Bool {
  after.grids.all_changes(before.grids, (_, old_grid, new_grid) => {
    old_grid?.place is not some(:thrown_away(_)) or new_grid?.place == old_grid?.place
  })
}

// Each grid that has changed has a new line of history, which says just how.
pub fn changes_are_recorded(before: State, after: State) -> Bool {
  after.grids.all_changes(before.grids, (number, old_grid, new_grid) => {
    grid = new_grid else return true
    last = new_entry(before, after, number, grid.last_line) else return false
    was = old_grid else return is_newcomer_recorded(before, after, number, grid, last)
    grid.first_line == was.first_line and tells_of_change(last, was, grid)
  })
}

// A line changes a grid's place or its label, and never both.
fn tells_of_change(entry: Entry, was: Grid, now: Grid) -> Bool {
  has_same_label = now.label == was.label
  match entry.deed {
    :moved(from, to) => was.place == from and now.place == to and has_same_label
    :put_right(_, from, to) =>
      was.place == :in_slot(from) and now.place == :in_slot(to) and has_same_label
    :threw_away(_, _) => now.place == :thrown_away(entry.by) and has_same_label
    :relabeled(from, to) => was.label == from and now.label == to and now.place == was.place
    else => false
  }
}

// A grid may be registered and put away in one change, so this looks at its first and last lines.
fn is_newcomer_recorded(before: State, after: State, number: Int, grid: Grid, last: Entry) -> Bool {
  first = new_entry(before, after, number, grid.first_line) else return false
  place = if last.deed is :moved(_, to) { to } else { :out(first.by, grid.first_line) }
  first.deed == :registered(grid.label) and grid.place == place
}

pub fn labels_are_owners(before: State, after: State, tx: Tx) -> Bool {
  roles.is_manager(tx.role) or after.grids.all_changes(before.grids, (_, old_grid, new_grid) => {
    was = old_grid else return true
    new_grid?.label == was.label or before.history.get(was.first_line)?.by.id == some(tx.user_id)
  })
}

// ## History

pub fn history_only_grows(before: State, after: State) -> Bool {
  after.history.all_changes(before.history, (line, old_entry, _) => {
    old_entry is none and before.history.size() < line <= after.history.size()
  })
}

pub fn lines_are_signed(before: State, after: State, tx: Tx) -> Bool {
  // Only the sample may skip the proofs, as src/main.stet claims.
  may_load_sample = tx.skips_proof and roles.is_manager(tx.role) and before.history.size() == 0
  after.history.all_changes(before.history, (_, _, added) => {
    entry = added else return true
    author = entry.by.id else return may_load_sample
    author == tx.user_id
      and entry.by.name == (before.names.get(author) else "")
      and entry.at == tx.now
  })
}

pub fn moves_are_true(before: State, after: State) -> Bool {
  after.history.all_changes(before.history, (line, _, added) => {
    entry = added else return true
    is_own_move(line, entry) and has_happened(before, after, entry)
  })
}

// A grid is taken by the person who then has it, and put back by the person who had it. Its outing
// begins when it leaves a slot, and goes on if it changes hands.
fn is_own_move(line: Line, entry: Entry) -> Bool {
  :moved(from, to) = entry.deed else return true
  match (from, to) {
    (:in_slot(_), :in_slot(_)) => false
    (:in_slot(_), :out(taker, since)) => taker == entry.by and since == line
    (:out(_, began), :out(taker, since)) => taker == entry.by and since == began
    (:out(holder, _), :in_slot(_)) => holder == entry.by
    (:thrown_away(_), _) | (_, :thrown_away(_)) => false
  }
}

// Whether a line is about a real grid, and any move or new label that it tells of is real too. A
// grid that's new in this change may have made several moves.
fn has_happened(before: State, after: State, entry: Entry) -> Bool {
  grid = after.grids.get(entry.grid) else return false
  was = before.grids.get(entry.grid) else return true
  match entry.deed {
    :registered(_) => false
    :moved(from, to) => from == was.place and to == grid.place
    :put_right(_, from, to) => was.place == :in_slot(from) and grid.place == :in_slot(to)
    :relabeled(from, to) => from == was.label and to == grid.label
    else => true
  }
}

// A line that throws a grid away is by the person who had it, and ends the outing that it was on.
pub fn throwers_are_holders(before: State, after: State) -> Bool {
  after.history.all_changes(before.history, (line, _, added) => {
    entry = added else return true
    :threw_away(since, _) = entry.deed else return true
    grid = after.grids.get(entry.grid) else return false
    before.grids.get(entry.grid)?.place == some(:out(entry.by, since))
      and grid.place == :thrown_away(entry.by)
      and grid.last_line == line
  })
}

// ## Doubts

pub fn doubts_stay(before: State, after: State) -> Bool {
  after.doubts.all_changes(before.doubts, (_, old_doubt, new_doubt) => {
    was = old_doubt else return true
    now = new_doubt else return false
    was.cleared is none
      and now.grid == was.grid
      and now.raised == was.raised
      and now.short_list == was.short_list
      and now.covers_two_outings == was.covers_two_outings
      and now.widened_to >= was.widened_to
      and was.from_widening.all((grid, back) => now.from_widening.get(grid) == back)
  })
}

// All that a member can do about doubts is to raise one, or widen it.
pub fn verdicts_are_managers(before: State, after: State, tx: Tx) -> Bool {
  decides_nothing = after.doubts.all_changes(before.doubts, (_, old_doubt, new_doubt) => {
    doubt = new_doubt else return false
    doubt.cleared is none and doubt.findings == (old_doubt?.findings else Map())
  })

  writes_no_verdict = after.history.all_changes(before.history, (_, _, added) => {
    added?.deed is not some(:inspected(_, _) | :withdrew(_, _) | :cleared(_, _))
  })

  roles.is_manager(tx.role) or (decides_nothing and writes_no_verdict)
}

// `new_texts_have_words` doesn't let the note be blank.
pub fn clearing_has_note(before: State, after: State) -> Bool {
  after.doubts.all_changes(before.doubts, (number, _, doubt) => {
    line = doubt?.cleared else return true
    after.history.get(line)?.deed is some(:cleared(cleared, _)) and cleared == number
  })
}

// Each kind of change to a doubt has a new line that says so.
pub fn doubts_are_recorded(before: State, after: State) -> Bool {
  after.doubts.all_changes(before.doubts, (number, old_doubt, new_doubt) => {
    doubt = new_doubt else return true
    is_accounted_for = if old_doubt is some(was) {
      is_widening_recorded(before, after, number, was, doubt)
        and are_withdrawals_recorded(before, after, number, was, doubt)
    } else {
      is_report_recorded(before, after, number, doubt)
    }

    is_accounted_for
      and are_findings_recorded(before, after, number, doubt)
      and is_clearing_recorded(before, after, doubt)
  })
}

// A new doubt can't have been widened yet, since its report doesn't say so.
fn is_report_recorded(before: State, after: State, number: Int, doubt: Doubt) -> Bool {
  report = new_entry(before, after, doubt.grid, doubt.raised) else return false
  report.deed is :doubted(told, _)
    and told == number
    and doubt.widened_to == 0
    and doubt.from_widening.is_empty()
}

fn is_widening_recorded(before: State, after: State, number: Int, was: Doubt, now: Doubt) -> Bool {
  (now.widened_to == was.widened_to and now.from_widening == was.from_widening)
    or has_new_line(before, after, now.grid, :widened(number, now.widened_to))
}

fn are_findings_recorded(before: State, after: State, number: Int, doubt: Doubt) -> Bool {
  doubt.findings.all((grid, finding) => {
    finding_of(before, number, grid) == finding
      or has_new_line(before, after, grid, :inspected(number, finding))
  })
}

fn are_withdrawals_recorded(
  before: State,
  after: State,
  number: Int,
  was: Doubt,
  now: Doubt,
) -> Bool {
  was.findings.all((grid, finding) => {
    now.findings.has(grid) or has_new_line(before, after, grid, :withdrew(number, finding))
  })
}

// `clearing_has_note` reads what this line says.
fn is_clearing_recorded(before: State, after: State, doubt: Doubt) -> Bool {
  line = doubt.cleared else return true
  new_entry(before, after, doubt.grid, line) is not none
}

// A line that tells of a change to a doubt is written by the change that makes it.
pub fn doubt_lines_are_true(before: State, after: State) -> Bool {
  after.history.all_changes(before.history, (line, _, added) => {
    entry = added else return true
    grid = entry.grid
    match entry.deed {
      :doubted(number, _) => not before.doubts.has(number)
        and after.doubts.get(number) is some(now)
        and now.raised == line
        and now.grid == grid
      :widened(number, back) => before.doubts.get(number) is some(was)
        and back > was.reach()
        and after.doubts.get(number) is some(now)
        and now.widened_to == back
        and now.grid == grid
      :inspected(number, finding) => before.doubts.get(number)?.cleared is none
        and is_news(before, number, grid, finding)
        and finding_of(after, number, grid) == finding
      :withdrew(number, finding) => finding_of(before, number, grid) == finding
        and after.doubts.get(number) is some(now)
        and not now.findings.has(grid)
      :cleared(number, _) => before.doubts.get(number)?.cleared is none
        and after.doubts.get(number) is some(now)
        and now.cleared == line
        and now.grid == grid
      :registered(_) | :moved(_, _) | :relabeled(_, _) | :noted(_) => true
      :put_right(_, _, _) | :threw_away(_, _) => true
    }
  })
}

// The finding that a grid already has is made again only once it's settled.
fn is_news(db: State, number: Int, grid: Int, finding: Finding) -> Bool {
  finding_of(db, number, grid) != finding
    or (finding is not :right and replay.has_settling_since_finding(db, number, grid))
}

// A new doubt lists every other grid that was out during its suspect's last outing, or during the
// one before if the suspect is still out, and no more.
pub fn short_lists_are_right(before: State, after: State) -> Bool {
  after.doubts.all_changes(before.doubts, (_, old_doubt, new_doubt) => {
    doubt = new_doubt else return true
    if old_doubt is not none { return true }
    met = replay.companions(after, doubt.grid, doubt.raised)
    doubt.short_list.all(grid => met.has(grid)) and met.all(grid => doubt.short_list.has(grid))
  })
}

// ## Rings

pub fn rings_are_managers(before: State, after: State, tx: Tx) -> Bool {
  roles.is_manager(tx.role) or after.history.all_changes(before.history, (_, _, added) => {
    added?.deed is not some(:put_right(_, _, _))
  })
}

// A grid is put right only on an unsettled finding, and the grid which that names is put right with
// it, into the slot that it leaves. So that goes on round the ring, and no slot is left empty.
pub fn rings_are_whole(before: State, after: State) -> Bool {
  after.history.all_changes(before.history, (_, _, added) => {
    entry = added else return true
    :put_right(number, from, _) = entry.deed else return true
    doubt = before.doubts.get(number) else return false
    some(:specimen_of(named)) = doubt.findings.get(entry.grid) else return false
    next = after.grids.get(named) else return false
    doubt.cleared is none
      and not replay.has_settling_since_finding(before, number, entry.grid)
      and next.place == :in_slot(from)
      and new_entry(before, after, named, next.last_line)?.deed is some(:put_right(told, _, _))
      and told == number
  })
}

// ## Settling

// This goes even for a grid that isn't marked, since a withdrawal can revive a finding of wrong.
pub fn members_settle_nothing(before: State, after: State, tx: Tx) -> Bool {
  roles.is_manager(tx.role) or after.history.all_changes(before.history, (line, _, added) => {
    entry = added else return true
    not replay.settles(after, line, entry.grid)
  })
}

// ## Lookups that several rules share

// The entry at this line, if this change wrote it and it's about this grid.
fn new_entry(before: State, after: State, number: Int, line: Line) -> Entry? {
  entry = try after.history.get(line)
  if entry.grid == number and not before.history.has(line) { entry } else { none }
}

fn has_new_line(before: State, after: State, grid: Int, deed: Deed) -> Bool {
  for line in before.history.size() + 1..=after.history.size() {
    if new_entry(before, after, grid, line)?.deed == some(deed) { return true }
  }

  false
}

fn finding_of(db: State, number: Int, grid: Int) -> Finding? {
  doubt = try db.doubts.get(number)
  doubt.findings.get(grid)
}
