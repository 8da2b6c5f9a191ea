// What the history has to say about a doubt: who had which grid when, and what points to a swap.
import calls
import time
import server/backend { User }
import ../share/layouts { Slot }
import ./cards { GridCard }
import ./doubt_ledger
import ./outings { Outing, Span }
import ./records { Doubt, Line, Person }
import ./standings { Standing }
import ./state { State }

// The part of an outing that one person had the grid for. `until` is none if they still do.
pub data Spell { holder: Text, from: Moment, until: Moment? }

// Reasons to look at one grid before the others.
pub type Clue =
  | same_hands(name: Text)
  | took_suspects_slot(slot: Slot)
  | lost_slot_to_suspect(slot: Slot)

// Who had another grid, round one of the suspect's outings.
pub data Lane { back: Int, spells: List<Spell> }

// Another grid that was out, and for how long it and the suspect were out together. It has a lane
// for each charted outing that it shared.
pub data Companion {
  card: GridCard,
  standing: Standing,
  lanes: List<Lane>,
  together: time.Milliseconds,
  clues: List<Clue>,
}

// What closes a chart. A report does if the suspect was still out.
pub type Ending = put_back | thrown_away | reported

// One of the suspect's outings, from `began` until it ended or was cut short by the report.
pub data Chart { key back: Int, began: Moment, ended: Moment, ending: Ending, spells: List<Spell> }

// `back` is what was asked for. If that's 0, there's a chart for each outing that the short list
// covers, latest first, and otherwise just one. The likeliest companions come first.
pub data Evidence { back: Int, outing_count: Int, charts: List<Chart>, companions: List<Companion> }

// One of the suspect's outings, with who had it and what else was out.
data Occasion { back: Int, outing: Outing, span: Span, holders: List<Person>, others: List<Outing> }

// `back` is 0 for the suspect's last outing before the report, 1 for the one before, and so on.
export query of_doubt(user: User, db: State, number: Int, back: Int) -> Evidence {
  // The page opens with just the list that was saved, whichever release saved it.
  claim if succeeds and back == 0 {
    db.doubts.row(number) is some(saved)
      and result.companions.size == saved.short_list.size
      and every grid: Int {
        result.companions.any(it => it.card.number == grid) == saved.short_list.has(grid)
      }
  }

  doubt = doubt_ledger.doubt(db, number)
  earlier = outings.of_grid(db, doubt.grid, doubt.raised)
  if not (0 <= back < earlier.size) { fail calls.not_found("The grid had no such outing.") }
  count = if back == 0 and doubt.covers_two_outings { 2 } else { 1 }
  occasions = List.filled_by(count, i => occasion(db, back + i, earlier[back + i], doubt.raised))

  numbers = if back == 0 {
    copy doubt.short_list
  } else {
    outings.others_out(db, doubt.grid, occasions[0].span)
  }

  var companions =
    cards.for_grids(db, user, numbers).map(card => companion(db, number, doubt, occasions, card))

  prove companions.size == numbers.size
  prove every i in 0..numbers.size { companions[i].card.number == numbers[i] }
  companions.sort_by(it => (-it.clues.size, -it.together.ms()))
  prove every grid in numbers { companions.any(it => it.card.number == grid) }

  charts = occasions.map(it => Chart {
    back: it.back,
    began: db.entry(it.span.from).at,
    ended: db.entry(it.span.until).at,
    ending: ending(db, it.outing, doubt.raised),
    spells: spells(db, it.outing),
  })

  Evidence { back, outing_count: earlier.size, charts, companions }
}

fn occasion(db: State, back: Int, outing: Outing, report: Line) -> Occasion {
  span = outing.as_of(report)
  Occasion {
    back,
    outing,
    span,
    holders: holders(db, outing, span),
    others: outings.during(db, span),
  }
}

fn ending(db: State, outing: Outing, report: Line) -> Ending {
  if outing.is_cut_short(report) { return :reported }
  if went_into(db, outing, report) is none { :thrown_away } else { :put_back }
}

fn companion(
  db: State,
  number: Int,
  doubt: Doubt,
  occasions: [Occasion],
  card: GridCard,
) -> Companion {
  var lanes = List<Lane>(), together = 0s, clues = List<Clue>()
  for shared in occasions {
    theirs = shared.others.filter(it => it.grid == card.number)
    if theirs.is_empty() { continue }

    lanes.push(Lane { back: shared.back, spells: theirs.flat_map(it => spells(db, it)) })
    together += time_within(db, theirs, shared.span)
    found = hand_clue(db, shared.holders, theirs, shared.span)
      + slot_clues(db, shared.outing, theirs, doubt.raised)
    clues.append(found.filter(clue => not clues.has(clue)))
  }

  standing = standings.standing(db, number, doubt, card.number)
  Companion { card, standing, lanes, together, clues }
}

// Each time that the grid came into someone's hands during an outing, with its line.
fn pickups(db: State, outing: Outing) -> List<(Line, Person)> {
  var found = List<(Line, Person)>()
  lines =
    db.history.all_with_key(it => it.grid, outing.grid).from(outing.began).before(outing.ended)
  for row in lines {
    (line, entry) = (row.key(), row.value())
    is_handover = entry.deed is :moved(:out(_, _), :out(_, _))
    if line == outing.began or is_handover { found.push((line, entry.by)) }
  }

  found
}

fn spells(db: State, outing: Outing) -> List<Spell> {
  hands = pickups(db, outing)
  List.filled_by(hands.size, i => {
    end = hands.get(i + 1)?.0 else outing.ended
    Spell {
      holder: hands[i].1.name,
      from: db.entry(hands[i].0).at,
      until: end.map(line => db.entry(line).at),
    }
  })
}

fn slot_at(db: State, line: Line?) -> Slot? { db.entry(try line).deed.slot() }

fn time_within(db: State, theirs: [Outing], span: Span) -> Duration {
  var total = 0s
  for outing in theirs {
    (from, until) = (max(outing.began, span.from), outing.as_of(span.until).until)
    total += max(db.entry(until).at - db.entry(from).at, 0s)  // The clock may have been set back.
  }

  total
}

// Who had the grid at some point in the span.
fn holders(db: State, outing: Outing, span: Span) -> List<Person> {
  hands = pickups(db, outing).filter(pickup => pickup.0 < span.until)
  first = hands.find_last_where(pickup => pickup.0 <= span.from) else 0
  hands[first..].map(pickup => pickup.1)
}

fn hand_clue(db: State, suspects_holders: [Person], theirs: [Outing], span: Span) -> List<Clue> {
  their_holders = theirs.flat_map(outing => holders(db, outing, span))
  person = suspects_holders.first_where(it => their_holders.has(it)) else return []
  [:same_hands(person.name)]
}

fn slot_clues(db: State, suspect: Outing, theirs: [Outing], report: Line) -> List<Clue> {
  var found = List<Clue>()
  if slot_at(db, suspect.began) is some(home)
      and theirs.any(it => went_into(db, it, report) == home) {
    found.push(:took_suspects_slot(home))
  }

  if went_into(db, suspect, report) is some(end)
      and theirs.any(it => slot_at(db, it.began) == end) {
    found.push(:lost_slot_to_suspect(end))
  }

  found
}

// Where a grid went after the report can't explain what had been seen by then.
fn went_into(db: State, outing: Outing, report: Line) -> Slot? {
  line = try outing.ended
  if line < report { slot_at(db, line) } else { none }
}
