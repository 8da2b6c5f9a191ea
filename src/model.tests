// A plain model of the register, written from NOTES.md, for src/register.tests to compare the
// server with. It knows nothing of lines or outings. It watches the bench, and notes who meets
// there.
import ../share/findings { Finding, Mark }
import ../share/layouts { Slot }

pub table Who | title: Str {
  maren       | "Maren"
  ann         | "Ann"
  bo          | "Bo"
}

pub type Call =
  | register(slot: Slot?)
  | take_out(grid: Int)
  | put_back(grid: Int, slot: Slot)
  | throw_away(grid: Int)
  | add_note(grid: Int)
  | relabel(grid: Int, renames: Bool)
  | report(grid: Int)
  | widen(doubt: Int, back: Int)
  | inspect(doubt: Int, grid: Int, finding: Finding)
  | withdraw(doubt: Int, grid: Int)
  | put_right(doubt: Int, grid: Int)
  | clear(doubt: Int)

pub type Answer = accepted | invalid | not_found | forbidden

pub type Spot = in_slot(Slot) | held_by(Who) | binned_by(Who)

// `met` has the others that were out with it each time that it came out, latest first.
// `disproved_in` has the doubts that have found it wrong since the manager last renamed it or put
// it right, each with the doubts that have found it right since.
pub data Disc {
  spot: Spot,
  owner: Who,
  met: List<Set<Int>> = [],
  disproved_in: Map<Int, Set<Int>> = Map(),
}

// `met` is the suspect's, as it was at the report. The first `listed` of those outings gave the
// short list, and the first `covered` count now. `takers` has whoever last took each grid from a
// slot, unless it has had a finding since.
pub data Case {
  suspect: Int,
  met: List<Set<Int>>,
  listed: Int,
  covered: Int,
  short_list: List<Int>,
  found: Map<Int, Finding>,
  is_open: Bool,
  takers: Map<Int, Who> = Map(),
}

// Something that was done to a grid. `step` says when, and `slots` has any that it emptied or
// filled.
pub data Event { step: Int, grid: Int, slots: List<Slot>, sentence: Text }

pub data Model {
  grids: Map<Int, Disc> = Map(),
  doubts: Map<Int, Case> = Map(),
  events: List<Event> = [],
  step: Int = 0,
}

// There are two boxes, A and B, of four slots each.
pub const slots =
  List.filled_by(8, i => Slot { box: if i < 4 { "A" } else { "B" }, number: i % 4 + 1 })

pub fn Model.is_free(self, slot: Slot) -> Bool {
  slots.has(slot) and @grids.all((_, disc) => disc.spot != :in_slot(slot))
}

pub fn Model.answer(edit self, who: Who, call: Call) -> Answer {
  match call {
    :register(slot) => {
      if slot is some(to) and not @is_free(to) { return :invalid }
      grid = @grids.size + 1
      @bring_out(who, grid)
      @tell(who, grid, "registered {name(grid)}")
      if slot is some(to) { @put_away(who, grid, to) }
    }
    :take_out(grid) => match copy (@grids.get(grid) else return :not_found).spot {
      :in_slot(from) => {
        for number in @doubts.keys() { @doubts[number].takers[grid] = who }
        @bring_out(who, grid)
        @tell(who, grid, "took {name(grid)} out of {from.box}{from.number}", touched: [from])
      }
      :held_by(holder) => {
        if holder == who { return :invalid }
        @grids[grid].spot = :held_by(who)
        @tell(who, grid, "took {name(grid)} over from {holder.title}")
      }
      :binned_by(_) => return :invalid
    }
    :put_back(grid, to) => {
      disc = @grids.get(grid) else return :not_found
      if disc.spot != :held_by(who) or not @is_free(to) { return :invalid }
      @put_away(who, grid, to)
    }
    :throw_away(grid) => {
      disc = @grids.get(grid) else return :not_found
      if disc.spot != :held_by(who) { return :invalid }
      @grids[grid].spot = :binned_by(who)
      @tell(who, grid, "threw {name(grid)} away")
    }
    :add_note(grid) => {
      if not @grids.has(grid) { return :not_found }
      @tell(who, grid, "added a note to {name(grid)}")
    }
    :relabel(grid, renames) => {
      disc = @grids.get(grid) else return :not_found
      if who != :maren and who != disc.owner { return :forbidden }
      if renames and who == :maren {
        @grids[grid].disproved_in.clear()
      } else if renames and @is_known_wrong(grid) {
        return :forbidden
      }

      @tell(who, grid, "relabeled {name(grid)}")
    }
    :report(grid) => {
      disc = @grids.get(grid) else return :not_found
      met = copy disc.met
      listed = if disc.spot is :held_by(_) { min(met.size, 2) } else { 1 }
      number = @doubts.size + 1
      short_list = @grids.keys().filter(other => met[..listed].any(it => it.has(other)))
      @doubts[number] = Case {
        suspect: grid,
        met,
        listed,
        covered: listed,
        short_list,
        found: Map(),
        is_open: true,
      }

      @tell(who, grid, "reported {name(grid)} as suspect, in doubt {number}")
    }
    :widen(number, back) => {
      doubt = copy (@doubts.get(number) else return :not_found)
      if not doubt.is_open { return :invalid }
      if back >= doubt.met.size { return :not_found }
      if back < doubt.covered { return :invalid }
      @doubts[number].covered = back + 1
      outing = if back == 1 { "before last" } else { "{back} before the last" }
      about = name(doubt.suspect)
      @tell(who, doubt.suspect, "widened doubt {number}, about {about}, to the outing {outing}")
    }
    :inspect(number, grid, finding) => {
      if who != :maren { return :forbidden }
      doubt = @doubts.get(number) else return :not_found
      if not doubt.is_open { return :invalid }
      if not @grids.has(grid) { return :not_found }
      if doubt.found.get(grid) == finding and not @is_settled(number, grid) { return :accepted }
      if finding is :specimen_of(named) {
        if not @grids.has(named) { return :not_found }
        if named == grid or @namers(number, named).any(it => it != grid) { return :invalid }
      }

      @forget(number, grid)
      @doubts[number].found[grid] = finding
      _ = @doubts[number].takers.swap_remove(grid)
      edit disproofs = @grids[grid].disproved_in
      if finding is :right {
        for other in disproofs.keys() { disproofs[other].add(number) }
      } else {
        disproofs[number] = Set()
      }

      @tell(who, grid, "found {specimen(finding)} on {name(grid)}, in doubt {number}")
    }
    :withdraw(number, grid) => {
      if who != :maren { return :forbidden }
      doubt = @doubts.get(number) else return :not_found
      if not doubt.is_open { return :invalid }
      finding = @doubts[number].found.swap_remove(grid) else return :invalid
      @forget(number, grid)
      what = "the finding of {specimen(finding)} on {name(grid)}"
      @tell(who, grid, "withdrew {what}, in doubt {number}")
    }
    :put_right(number, grid) => {
      if who != :maren { return :forbidden }
      if not @doubts.has(number) { return :not_found }
      ring = @ring(number, grid)
      if ring.is_empty() or ring.any(it => @grids[it].spot is not :in_slot(_)) { return :invalid }
      before = copy @grids
      for member in ring {
        carrier = ring.first_where(it => @doubts[number].found[it] == :specimen_of(member))
          else panic("each is named")
        (:in_slot(from), :in_slot(to)) =
          (before[member].spot, before[carrier].spot) else panic("out")
        @grids[member].spot = :in_slot(to)
        @grids[member].disproved_in.clear()
        where_now = "in {to.box}{to.number} in place of {from.box}{from.number}"
        deed = "put {name(member)} right, recording it {where_now}, in doubt {number}"
        @tell(who, member, deed, touched: [from, to])
      }
    }
    :clear(number) => {
      if who != :maren { return :forbidden }
      doubt = copy (@doubts.get(number) else return :not_found)
      if not doubt.is_open { return :invalid }
      @doubts[number].is_open = false
      @tell(who, doubt.suspect, "cleared doubt {number}, about {name(doubt.suspect)}")
    }
  }

  :accepted
}

fn name(grid: Int) -> Text { "G-{grid.zero_pad(3)}" }

table specimen(finding: Finding) -> Text {
  :right             => "the right specimen"
  :wrong             => "the wrong specimen"
  :specimen_of(grid) => "{name(grid)}'s specimen"
}

fn Model.tell(edit self, who: Who, grid: Int, deed: Str, touched: List<Slot> = []) {
  @events.push(Event { step: @step, grid, slots: touched, sentence: "{who.title} {deed}" })
}

fn Model.bring_out(edit self, who: Who, grid: Int) {
  others = @grids.keys().filter(other => @grids[other].spot is :held_by(_))
  for other in others { @grids[other].met[0].add(grid) }
  edit disc = @grids.get_or_insert(grid, Disc { spot: :held_by(who), owner: who })
  disc.spot = :held_by(who)
  disc.met.insert(0, Set.of(others))
}

fn Model.put_away(edit self, who: Who, grid: Int, slot: Slot) {
  @grids[grid].spot = :in_slot(slot)
  @tell(who, grid, "put {name(grid)} in {slot.box}{slot.number}", touched: [slot])
}

// A doubt's finding about a grid no longer stands.
fn Model.forget(edit self, number: Int, grid: Int) {
  edit disproofs = @grids[grid].disproved_in
  _ = disproofs.swap_remove(number)
  for other in disproofs.keys() { _ = disproofs[other].swap_remove(number) }
}

pub fn Model.is_still_wrong(self, number: Int, grid: Int) -> Bool {
  @grids[grid].disproved_in.get(number)?.size == 0
}

fn Model.is_known_wrong(self, grid: Int) -> Bool {
  @doubts.any((number, _) => @is_still_wrong(number, grid))
}

pub fn Model.is_settled(self, number: Int, grid: Int) -> Bool {
  (@doubts[number].found.get(grid) else :right) != :right and not @is_still_wrong(number, grid)
}

// The latest of the outings that count which a grid shared with the suspect.
pub fn Case.shared(self, grid: Int) -> Int? { @met[..@covered].find_where(it => it.has(grid)) }

pub fn Model.added(self, number: Int) -> List<Int> {
  doubt = @doubts[number]
  @grids.keys().filter(grid => {
    (doubt.shared(grid) is not none or not @namers(number, grid).is_empty())
      and grid != doubt.suspect
      and not doubt.short_list.has(grid)
  })
}

// A grid, the one that it names, the one that that names, and so on until one would come twice.
pub fn Model.trail(self, number: Int, first: Int) -> List<Int> {
  var trail: List<Int> = [first]
  while @grids.keys().first_where(it => @namers(number, it).has(trail[trail.size - 1]))
        is some(next)
      and not trail.has(next) {
    trail.push(next)
  }

  trail
}

// The ring that a grid is in, from its lowest number, or else nothing.
pub fn Model.ring(self, number: Int, grid: Int) -> List<Int> {
  trail = @trail(number, grid)
  is_ring = @doubts[number].is_open and @namers(number, grid).has(trail[trail.size - 1])
  if is_ring { @trail(number, trail.min() else grid) } else { [] }
}

// The grids whose unsettled findings name this one.
pub fn Model.namers(self, number: Int, named: Int) -> List<Int> {
  found = @doubts[number].found
  found.keys().filter(grid => found[grid] == :specimen_of(named) and @is_still_wrong(number, grid))
}

pub fn Model.mark(self, grid: Int) -> Mark {
  open = @doubts.values().filter(doubt => doubt.is_open)
  if open.any(doubt => doubt.suspect == grid) { return :suspect }
  if @is_known_wrong(grid) { return :wrong }
  is_listed = open.any(doubt => doubt.shared(grid) is not none and not doubt.found.has(grid))
  is_named = @doubts.any((number, doubt) => doubt.is_open and not @namers(number, grid).is_empty())
  if is_listed or is_named { :to_inspect } else { :unmarked }
}
