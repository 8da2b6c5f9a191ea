// What the server saves. Rows are held in memory, and each change is synced to a log on disk before
// the reply is sent.
import server/members
import server/saved_state
import server/store
import ../share/layouts { Slot }
import ../share/texts { SavedName }
import ./bench
import ./highlights
import ./inspections
import ./records { Doubt, Entry, Grid, GridBox, Line }
import ./replay
import ./roles { Role }
import ./rules

// `out` has the grids that are with people, by when their outings began.
pub data GridIndexes { slot: store.Index<(Text, Int)>, out: store.Index<Line> }

pub GridIndexes is store.Indexes<Int, Grid> {
  fn add_keys(edit self, _number: Int, grid: Grid) {
    match grid.place {
      :in_slot(slot) => @slot.add_unique((slot.box, slot.number))
      :out(_, since) => @out.add(since)
      :thrown_away(_) => {}
    }
  }
}

pub data HistoryIndexes {
  grid: store.Index<Int>,
  slot: store.Index<(Text, Int)>,
  finding: store.Index<(Int, Int)>,  // by doubt and grid
  put_right: store.Index<Int>,       // by grid
  settling: store.Index<Int>,        // by grid
}

pub HistoryIndexes is store.Indexes<Line, Entry> {
  fn add_keys(edit self, _line: Line, entry: Entry) {
    @grid.add(entry.grid)
    if entry.deed.slot() is some(slot) { @slot.add((slot.box, slot.number)) }
    if entry.deed is :inspected(doubt, _) { @finding.add((doubt, entry.grid)) }
    if entry.deed is :put_right(_, from, to) {
      @put_right.add(entry.grid)
      @slot.add((from.box, from.number))
      @slot.add((to.box, to.number))
    }

    if inspections.can_settle(entry) { @settling.add(entry.grid) }
  }
}

pub data DoubtIndexes { open: store.Index<Int>, cleared_with_wrong: store.Index<Int> }

pub DoubtIndexes is store.Indexes<Int, Doubt> {
  fn add_keys(edit self, number: Int, doubt: Doubt) {
    if doubt.cleared is none {
      @open.add(number)
    } else if doubt.findings.values().any(finding => finding is not :right) {
      @cleared_with_wrong.add(number)
    }
  }
}

// Everyone who is signed in may see all of these rows, so none is private.
pub type State {
  pub names: store.Table<Text, SavedName> = store.Table(),                         // by account id
  pub boxes: store.Table<Text, GridBox> = store.Table(),                           // by code
  pub grids: store.Table<Int, Grid, store.InMemory, GridIndexes> = store.Table(),  // by number
  pub history: store.Table<Line, Entry, store.InMemory, HistoryIndexes> = store.Table(),
  pub doubts: store.Table<Int, Doubt, store.InMemory, DoubtIndexes> = store.Table(),  // by number
}

pub State is store.Tables

pub fn State.has_slot(self, slot: Slot) -> Bool {
  @boxes.get(slot.box) is some(box) and box.kind.has_slot(slot.number)
}

// The number of the grid that's in a slot.
pub fn State.occupant(self, slot: Slot) -> Int? {
  @grids.find(it => it.slot, (slot.box, slot.number))?.0
}

pub fn State.open_doubts(self) -> List<Int> { @doubts.all_by(it => it.open).keys() }

pub spec fn State.doubts_have_grids(self) -> Bool {
  every number: Int {
    if @doubts.row(number) is some(doubt) { @grids.row(doubt.grid) is not none }
  }
}

pub proof fn a_new_register_has_no_stray_doubts() { claim State {}.doubts_have_grids() }

pub fn State.entry(self, line: Line) -> Entry {
  @history.get(line) else panic("rows only refer to lines that have been written")
}

pub const database = saved_state.Database<State>.new()

// Users sign in with an email address that they've shown is theirs. Their session is in a cookie.
pub const store_options: saved_state.Options = saved_state.Options {
  members: members.Options {
    token_transport: :cookie,
    names: :confirmed_emails,
    top_role: Role.manager.rank(),  // so that a manager who leaves can be removed by another
  },
}

pub State is saved_state.Stored {
  keeps_members = true
  keeps_jobs = true
  staff_role = Role.manager.rank()

  // This runs after every change, whichever mutation made it. If a rule is broken, nothing is
  // saved. Where a `proved require` follows, `stet prove` shows that no mutation can break it.
  // src/rules.stet has the rules in this order, and src/state.tests has the same groups.
  fn rules(before: State, after: State, edit tx: saved_state.Tx) {
    // A new table won't compile until it's listed here, as a reminder to give it rules.
    State { names: _, boxes: _, grids: _, history: _, doubts: _ } = after

    // ## People and boxes

    kept_names = tx.keeps_rule(
      "only a manager can set someone else's name",
      rules.names_are_own(before, after, tx),
    )
    proved require kept_names

    // This one is only checked, and not proved.
    tx.guard_rule(
      "nobody is given a name that's already in use",
      rules.names_are_distinct(before, after),
    )

    kept_boxes = tx.keeps_rule(
      "only a manager changes a box, and none is removed or resized",
      rules.boxes_stay(before, after, tx),
    )
    proved require kept_boxes

    // ## Words

    kept_words = tx.keeps_rule(
      "a new name, reason or note has words that can be seen",
      rules.new_texts_have_words(before, after),
    )
    proved require kept_words

    // ## Grids

    kept_grids = tx.keeps_rule("a grid never leaves the register", rules.grids_stay(before, after))
    proved require kept_grids

    kept_slots = tx.keeps_rule(
      "a grid goes only into a slot that exists and is empty",
      rules.slots_fit(before, after),
    )
    proved require kept_slots

    kept_thrown_away = tx.keeps_rule(
      "a grid that's been thrown away never moves again",
      rules.thrown_away_stay(before, after),
    )
    proved require kept_thrown_away

    kept_record = tx.keeps_rule(
      "every change to a grid has its line of history",
      rules.changes_are_recorded(before, after),
    )
    proved require kept_record

    kept_labels = tx.keeps_rule(
      "only whoever registered a grid, or a manager, corrects its label",
      rules.labels_are_owners(before, after, tx),
    )
    proved require kept_labels

    // ## History

    kept_history =
      tx.keeps_rule("history is only added to, at its end", rules.history_only_grows(before, after))
    proved require kept_history

    kept_authors = tx.keeps_rule(
      "nobody writes history in another's name, or backdates it",
      rules.lines_are_signed(before, after, tx),
    )
    proved require kept_authors

    kept_moves = tx.keeps_rule(
      "people record only their own moves, as they happen",
      rules.moves_are_true(before, after),
    )
    proved require kept_moves

    kept_throwers = tx.keeps_rule(
      "only the person who has a grid throws it away",
      rules.throwers_are_holders(before, after),
    )
    proved require kept_throwers

    // ## Doubts

    kept_doubts = tx.keeps_rule(
      "a doubt is never removed, narrowed or reopened",
      rules.doubts_stay(before, after),
    )
    proved require kept_doubts

    kept_verdicts = tx.keeps_rule(
      "only a manager clears a doubt, or lets a grid off",
      rules.verdicts_are_managers(before, after, tx),
    )
    proved require kept_verdicts

    kept_notes =
      tx.keeps_rule("a doubt is only cleared with a note", rules.clearing_has_note(before, after))
    proved require kept_notes

    kept_doubt_record = tx.keeps_rule(
      "every report, widening, finding, withdrawal and clearing has its line of history",
      rules.doubts_are_recorded(before, after),
    )
    proved require kept_doubt_record

    kept_doubt_lines = tx.keeps_rule(
      "no line tells of a change to a doubt that didn't happen",
      rules.doubt_lines_are_true(before, after),
    )
    proved require kept_doubt_lines

    // This one's proof rests on the invariant below.
    lists_are_right = rules.short_lists_are_right(before, after)
    tx.guard_rule("a short list has just the grids that were out with the suspect", lists_are_right)
    if not tx.skips_proof {
      proved require if bench.is_sound(before) { lists_are_right }
    }

    // ## Rings

    kept_ring_managers =
      tx.keeps_rule("only a manager puts a ring right", rules.rings_are_managers(before, after, tx))
    proved require kept_ring_managers

    kept_rings = tx.keeps_rule(
      "a ring is put right whole, as its unsettled findings say",
      rules.rings_are_whole(before, after),
    )
    proved require kept_rings

    // ## Settling

    kept_findings = tx.keeps_rule(
      "nothing that a member does settles a finding of wrong",
      rules.members_settle_nothing(before, after, tx),
    )
    proved require kept_findings

    // So whatever a member does, a grid that's known to be wrong stays so.
    if not tx.skips_proof {
      proof highlights.only_a_line_settles(before, after)
      proved require roles.is_manager(tx.role) or highlights.keeps_findings(before, after)
    }
  }

  // These are true of all the rows. A release tests them on the rows that it starts with.
  fn invariants(before: State, after: State, edit checks: saved_state.Checks) {
    // The whole history is only read at a start, or by the change that writes its first lines, as
    // loading the sample does. Every other change is proved to keep it sound.
    checks.guard_rule(
      "the history agrees with which grids are out, and since when",
      before.history.size() > 0 or replay.adds_up(after),
    )
    proved require if bench.is_sound(before) and checks.have_passed() { bench.is_sound(after) }

    // A doubt about no grid could never be cleared, since the clearing goes in its grid's history.
    kept_suspects = checks.keeps_rule(
      "a doubt is about a grid that exists",
      after.doubts.all_new_values(
        before.doubts,
        doubt => doubt.grid,
        grid => after.grids.has(grid),
      ),
    )
    proved require kept_suspects
    proved require if before.doubts_have_grids() and checks.have_passed() {
      after.doubts_have_grids()
    }
  }
}
