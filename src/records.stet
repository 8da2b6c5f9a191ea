// The rows that the server saves.
import server/store
import ../share/findings { Finding }
import ../share/layouts { BoxKind, Slot }
import ../share/texts { Detail, Label, SavedNote, Title }

pub data GridBox { kind: BoxKind, name: Title, location: Detail }

// The history's lines are numbered from 1, in the order that they were written. That order says
// what came first, since clocks tie and can be set back.
pub type Line = Int

// The name is a copy, so nothing that happens to an account can change the history. The sample's
// people have no id.
pub data Person { id: Text?, name: Text }

// A grid has just one Place, so it's in one slot, with one person or thrown away. `since` is the
// line at which its outing began.
pub type Place = in_slot(slot: Slot) | out(holder: Person, since: Line) | thrown_away(by: Person)

// `first_line` registered it, and `last_line` is the latest to have changed its place or label.
pub data Grid { label: Label, place: Place, first_line: Line, last_line: Line }

pub type Deed =
  | registered(label: Label)
  | moved(from: Place, to: Place)
  | relabeled(from: Label, to: Label)
  | noted(note: SavedNote)
  | doubted(doubt: Int, reason: SavedNote)
  | inspected(doubt: Int, finding: Finding)
  | cleared(doubt: Int, note: SavedNote)
  | withdrew(doubt: Int, finding: Finding)
  | widened(doubt: Int, back: Int)
  | put_right(doubt: Int, from: Slot, to: Slot)
  | threw_away(since: Line, reason: SavedNote)

// One line of the history. `by_member` says that its author wasn't a manager then. It's false in
// every line from before saved/0006 added it, when a member's new name could still settle a
// finding, so whatever those lines settled stays settled.
pub data Entry { at: Moment, by: Person, grid: Int, deed: Deed, by_member: Bool = false }

// The reason and the manager's note are in the history, at the lines `raised` and `cleared`.
pub data Doubt {
  grid: Int,
  raised: Line,
  short_list: List<Int>,
  findings: Map<Int, Finding> = Map(),  // by grid
  cleared: Line? = none,

  // Whether the short list takes in the outing before the last. It's false in every doubt from
  // before saved/0003 added it, when only the last outing counted.
  covers_two_outings: Bool = false,

  // Outings are counted back from the suspect's last, which is 0. `from_widening` has each grid
  // that a widening brought in, with the latest outing that it shared.
  widened_to: Int = 0,
  from_widening: Map<Int, Int> = Map(),
}

pub Doubt is store.Row { from_widening as "added" }

// The earliest outing that it covers.
pub fn Doubt.reach(self) -> Int {
  max(@widened_to, if @covers_two_outings { 1 } else { 0 })
}

pub fn Place.slot(self) -> Slot? {
  if self is :in_slot(slot) { slot } else { none }
}

pub fn Place.is_with(self, person: Person) -> Bool { self is :out(holder, _) and holder == person }

// The slot that a move emptied or filled.
pub fn Deed.slot(self) -> Slot? {
  :moved(from, to) = self else return none
  from.slot() else to.slot()
}
