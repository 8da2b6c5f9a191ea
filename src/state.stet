// What the server saves. Rows are held in memory, and each change is synced to a log on disk before
// the reply is sent.
import server/members
import server/saved_state
import server/store
import ../share/layouts { Slot }
import ../share/texts { UserName }
import ./records { Doubt, Entry, Grid, GridBox, Line }
import ./roles { Role }
import ./rules

// `out` has the grids that are with people, by when their outings began.
pub data GridIndexes { slot: store.Index<(Text, Int)>, out: store.Index<Line> }

pub GridIndexes is store.Indexes<Int, Grid> {
  fn add_keys(edit self, _number: Int, grid: Grid) {
    match grid.place {
      :in_slot(slot) => @slot.add_unique((slot.box, slot.number))
      :out(_, since) => @out.add(since)
    }
  }
}

pub data HistoryIndexes { grid: store.Index<Int>, slot: store.Index<(Text, Int)> }

pub HistoryIndexes is store.Indexes<Line, Entry> {
  fn add_keys(edit self, _line: Line, entry: Entry) {
    @grid.add(entry.grid)
    if entry.deed.slot() is some(slot) { @slot.add((slot.box, slot.number)) }
  }
}

pub data DoubtIndexes { open: store.Index<Int> }

pub DoubtIndexes is store.Indexes<Int, Doubt> {
  fn add_keys(edit self, number: Int, doubt: Doubt) {
    if doubt.cleared is none { @open.add(number) }
  }
}

// Everyone who is signed in may see all of these rows, so none is private.
pub type State {
  pub names: store.Table<Text, UserName> = store.Table(),                          // by account id
  pub boxes: store.Table<Text, GridBox> = store.Table(),                           // by code
  pub grids: store.Table<Int, Grid, store.InMemory, GridIndexes> = store.Table(),  // by number
  pub history: store.Table<Line, Entry, store.InMemory, HistoryIndexes> = store.Table(),
  pub doubts: store.Table<Int, Doubt, store.InMemory, DoubtIndexes> = store.Table(),  // by number
}

pub State is store.Tables

pub fn State.has_slot(self, slot: Slot) -> Bool {
  @boxes.get(slot.box) is some(box) and box.kind.has_slot(slot.number)
}

// The number of the grid that's in a slot.
pub fn State.occupant(self, slot: Slot) -> Int? {
  @grids.find(it => it.slot, (slot.box, slot.number))?.0
}

pub fn State.open_doubts(self) -> List<Int> { @doubts.all_by(it => it.open).keys() }

pub fn State.entry(self, line: Line) -> Entry {
  @history.get(line) else panic("rows only refer to lines that have been written")
}

pub const database = saved_state.Database<State>.new()

// Users sign in with an email address that they've shown is theirs. Their session is in a cookie.
pub const store_options: saved_state.Options = saved_state.Options {
  members: members.Options {
    token_transport: :cookie,
    names: :confirmed_emails,
    top_role: Role.manager.rank(),  // so that a manager who leaves can be removed by another
  },
}

pub State is saved_state.Stored {
  keeps_members = true
  keeps_jobs = true
  staff_role = Role.manager.rank()

  // This runs after every change, whichever mutation made it. If a rule is broken, nothing is
  // saved.
  fn rules(before: State, after: State, edit tx: saved_state.Tx) {
    State { names, boxes, grids, history, doubts } = after
    is_manager = roles.is_manager(tx.role)

    only_own_name = names.all_changes(before.names, (id, _, _) => is_manager or id == tx.user_id)
    tx.guard_rule("only a manager can set someone else's name", only_own_name)

    boxes_stay = boxes.all_changes(before.boxes, (_, old_box, new_box) => {
      is_manager and (old_box is none or old_box?.kind == new_box?.kind)
    })

    tx.guard_rule("only a manager changes a box, and none is removed or resized", boxes_stay)

    grids_stay = grids.all_changes(before.grids, (_, _, grid) => grid is not none)
    tx.guard_rule("a grid never leaves the register", grids_stay)

    slots_fit = grids.all_new_values(
      before.grids,
      grid => grid.place.slot(),
      given => {
        slot = given else return true
        after.has_slot(slot) and grids.count_by(it => it.slot, (slot.box, slot.number)) <= 1
      },
    )
    tx.guard_rule("a grid goes only into a slot that exists and is empty", slots_fit)

    is_recorded = grids.all_changes(before.grids, (number, old_grid, new_grid) => {
      grid = new_grid else return true
      rules.is_recorded(before, after, number, old_grid, grid)
    })

    tx.guard_rule("every change to a grid has its line of history", is_recorded)

    only_grows = history.all_changes(before.history, (line, old_entry, _) => {
      old_entry is none and before.history.size() < line <= history.size()
    })

    tx.guard_rule("history is only added to, at its end", only_grows)

    may_load_sample = is_manager and before.history.size() == 0
    is_signed = history.all_changes(before.history, (_, _, new_entry) => {
      entry = new_entry else return true
      author = entry.by.id else return may_load_sample
      author == tx.user_id and entry.at == tx.now
    })

    tx.guard_rule("nobody writes history in another's name, or backdates it", is_signed)

    moves_are_true = history.all_changes(before.history, (line, _, new_entry) => {
      entry = new_entry else return true
      rules.is_own_move(line, entry) and rules.has_happened(before, after, entry)
    })

    tx.guard_rule("people record only their own moves, as they happen", moves_are_true)

    doubts_stay = doubts.all_changes(before.doubts, (_, old_doubt, new_doubt) => {
      was = old_doubt else return true
      was.cleared is none and new_doubt is some(doubt) and rules.is_same_report(was, doubt)
    })

    tx.guard_rule("a doubt is never removed, narrowed or reopened", doubts_stay)

    only_raises = doubts.all_changes(before.doubts, (_, _, new_doubt) => {
      new_doubt is some(doubt) and doubt.cleared is none and doubt.findings.is_empty()
    })
      and doubts.all_old_rows(before.doubts, _ => false)
      and history.all_new_values(
        before.history,
        entry => entry.deed is :inspected(_, _) | :cleared(_, _),
        is_verdict => not is_verdict,
      )
    tx.guard_rule("only a manager clears a doubt, or lets a grid off", is_manager or only_raises)

    has_note = doubts.all_changes(before.doubts, (number, _, new_doubt) => {
      line = new_doubt?.cleared else return true
      history.get(line)?.deed is some(:cleared(cleared, _)) and cleared == number
    })

    tx.guard_rule("a doubt is only cleared with a note", has_note)
  }
}
