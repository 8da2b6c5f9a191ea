// What the history has to say about a doubt: who had which grid when, and what points to a swap.
import calls
import time
import server/backend { User }
import ../share/findings { Finding }
import ../share/layouts { Slot }
import ./cards { GridCard }
import ./doubt_ledger
import ./outings { Outing, Span }
import ./records { Line, Person }
import ./state { State }

// The part of an outing that one person had the grid for. `until` is none if they still do.
pub data Spell { holder: Text, from: Moment, until: Moment? }

// Reasons to look at one grid before the others.
pub type Clue =
  | same_hands(name: Text)
  | took_suspects_slot(slot: Slot)
  | lost_slot_to_suspect(slot: Slot)

// Another grid that was out, and for how long it and the suspect were out together.
pub data Companion {
  card: GridCard,
  finding: Finding?,
  spells: List<Spell>,
  together: time.Milliseconds,
  clues: List<Clue>,
}

// One of the suspect's outings, from `began` until it ended or was cut short by the report. The
// likeliest companions come first. `back` says which outing it is, as in `of_doubt`.
pub data Evidence {
  back: Int,
  outing_count: Int,
  began: Moment,
  ended: Moment,
  is_cut_short: Bool,
  spells: List<Spell>,
  companions: List<Companion>,
}

// `back` is 0 for the suspect's last outing before the report, 1 for the one before, and so on.
export query of_doubt(user: User, db: State, number: Int, back: Int) -> Evidence {
  // The page opens with just the list that was saved, whichever release saved it.
  claim if succeeds and back == 0 {
    db.doubts.row(number) is some(saved)
      and result.companions.size == saved.short_list.size
      and every grid: Int {
        result.companions.any(it => it.card.number == grid) == saved.short_list.has(grid)
      }
  }

  doubt = doubt_ledger.doubt(db, number)
  earlier = outings.of_grid(db, doubt.grid, doubt.raised)
  outing = earlier.get(back) else fail calls.not_found("The grid had no such outing.")
  span = outing.as_of(doubt.raised)
  overlapping = outings.during(db, span)
  suspects_holders = holders(db, outing, span)

  numbers = if back == 0 { doubt.short_list } else { outings.others_out(db, doubt.grid, span) }
  others = cards.for_grids(db, user, numbers)
  var companions = others.map(card => {
    theirs = overlapping.filter(it => it.grid == card.number)
    Companion {
      card,
      finding: doubt.findings.get(card.number),
      spells: theirs.flat_map(it => spells(db, it)),
      together: time_within(db, theirs, span),
      clues: hand_clue(db, suspects_holders, theirs, span)
        + slot_clues(db, outing, theirs, doubt.raised),
    }
  })

  prove companions.size == numbers.size
  prove every i in 0..numbers.size { companions[i].card.number == numbers[i] }
  companions.sort_by(it => (-it.clues.size, -it.together.ms()))
  prove every grid in numbers { companions.any(it => it.card.number == grid) }

  Evidence {
    back,
    outing_count: earlier.size,
    began: db.entry(span.from).at,
    ended: db.entry(span.until).at,
    is_cut_short: span.until == doubt.raised,
    spells: spells(db, outing),
    companions,
  }
}

// Each time that the grid came into someone's hands during an outing, with its line.
fn pickups(db: State, outing: Outing) -> List<(Line, Person)> {
  var found = List<(Line, Person)>()
  lines =
    db.history.all_with_key(it => it.grid, outing.grid).from(outing.began).before(outing.ended)
  for row in lines {
    (line, entry) = (row.key(), row.value())
    is_handover = entry.deed is :moved(:out(_, _), :out(_, _))
    if line == outing.began or is_handover { found.push((line, entry.by)) }
  }

  found
}

fn spells(db: State, outing: Outing) -> List<Spell> {
  hands = pickups(db, outing)
  List.filled_by(hands.size, i => {
    end = hands.get(i + 1)?.0 else outing.ended
    Spell {
      holder: hands[i].1.name,
      from: db.entry(hands[i].0).at,
      until: end.map(line => db.entry(line).at),
    }
  })
}

fn slot_at(db: State, line: Line?) -> Slot? { db.entry(try line).deed.slot() }

fn time_within(db: State, theirs: [Outing], span: Span) -> Duration {
  var total = 0s
  for outing in theirs {
    (from, until) = (max(outing.began, span.from), outing.as_of(span.until).until)
    total += max(db.entry(until).at - db.entry(from).at, 0s)  // The clock may have been set back.
  }

  total
}

// Who had the grid at some point in the span.
fn holders(db: State, outing: Outing, span: Span) -> List<Person> {
  hands = pickups(db, outing).filter(pickup => pickup.0 < span.until)
  first = hands.find_last_where(pickup => pickup.0 <= span.from) else 0
  hands[first..].map(pickup => pickup.1)
}

fn hand_clue(db: State, suspects_holders: [Person], theirs: [Outing], span: Span) -> List<Clue> {
  their_holders = theirs.flat_map(outing => holders(db, outing, span))
  person = suspects_holders.first_where(it => their_holders.has(it)) else return []
  [:same_hands(person.name)]
}

fn slot_clues(db: State, suspect: Outing, theirs: [Outing], report: Line) -> List<Clue> {
  var found = List<Clue>()
  if slot_at(db, suspect.began) is some(home)
      and theirs.any(it => went_into(db, it, report) == home) {
    found.push(:took_suspects_slot(home))
  }

  if went_into(db, suspect, report) is some(end)
      and theirs.any(it => slot_at(db, it.began) == end) {
    found.push(:lost_slot_to_suspect(end))
  }

  found
}

// Where a grid went after the report can't explain what had been seen by then.
fn went_into(db: State, outing: Outing, report: Line) -> Slot? {
  line = try outing.ended
  if line < report { slot_at(db, line) } else { none }
}
