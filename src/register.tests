// Three people make generated calls to the real server, which has to agree with src/model.tests
// about every answer, place, mark, short list and history.
import calls { Seen }
import random
import test_tabs
import extra/data_table { Query }
import server/scenarios { kill, start, TestClient, wait }
import ../share/findings { Outcome }
import ../share/layouts { Slot }
import ../share/texts { Label }
import ./boxes
import ./cards { GridCard }
import ./doubts
import ./evidence
import ./grids
import ./helpers {
  add_box, concerns, corrects, corrects_preparation, inspects, joined, manager, offers, on_screen,
  reports, sighting, takes, throws, withdrawal,
}
import ./history { Happening }
import ./main { play }
import ./model { Answer, Call, Model, slots, Who }
import ./moves
import ./rings { Link, Ring }
import ./standings { Progress, Standing }
import ./summaries { Reason }

with scenarios

const step_count = 80

test "the server agrees with a plain model, through a long day's work" (seed: u32) {
  set_time_limit(5m)
  play(() => {
    people = [manager(), joined("Ann"), joined("Bo")]
    for code in ["A", "B"] { add_box(people[0], code, :cryo_4) }

    var rng = random.new(seed), model = Model {}, times = List<Moment>()
    for step in 0..step_count {
      if rng.below(40) == 0 {
        kill()
        start([])
      }

      wait(1s)
      (who, call) = next_call(edit rng, model)
      model.step = step
      times.push(Clock.now())
      expect answer(people[Int(who)], call) == model.answer(who, call)
      compare_grids(people[step % 3], model)
      compare_takers(people[0], model)
    }

    compare_doubts(people[1], model)
    compare_histories(people[2], model, times)
  })
}

test "an open form for throwing a grid away tells all that's against it, whatever happens" (
  seed: u32,
) with test_tabs {
  set_time_limit(5m)
  play(() => {
    people = [manager(), joined("Ann"), joined("Bo")]
    for code in ["A", "B"] { add_box(people[0], code, :cryo_4) }

    var rng = random.new(seed), model = Model {}
    expect answer(people[1], :register(none)) == model.answer(:ann, :register(none))
    tab = people[1].open_tab("/")
    tab.click("Throw away G-001")
    for _ in 0..step_count / 2 {
      (who, call) = next_call(edit rng, model)
      expect answer(people[Int(who)], call) == model.answer(who, call)
      expect concerns(tab) == expected_concerns(model, 1)
    }
  })
}

fn expected_concerns(model: Model, grid: Int) -> List<Text> {
  mark: Text = match model.mark(grid) {
    :unmarked => return []
    :to_inspect => "It's marked as one to inspect."
    :wrong => "It's marked as the wrong specimen."
    :suspect => "It's suspect."
  }

  [mark] + model.doubts.keys()
    .filter(number => model.is_still_wrong(number, grid))
    .map(
      number => "It was found with {model.doubts[number].found[grid].in_words()}, in doubt {number}."
    )
}

// Mostly a call that could work, and sometimes one by the wrong person or about nothing.
fn next_call(edit rng: random.Rng, model: Model) -> (Who, Call) {
  anyone = Who.all[rng.below(3)]
  grid = one_up_to(edit rng, model.grids.size)
  doubt = model.doubts.size + 1 - one_up_to(edit rng, min(model.doubts.size, 3))
  slot = if rng.below(12) == 0 { Slot { box: "A", number: 5 } } else { copy slots[rng.below(8)] }
  decider = if rng.below(6) == 0 { anyone } else { :maren }
  found = model.doubts.get(doubt)?.found.keys() else []
  inspected = found.get(one_up_to(edit rng, found.size) - 1) else grid
  if model.grids.count((_, disc) => disc.spot is not :binned_by(_)) < 3 {
    return (anyone, :register(slot))
  }

  if rng.below(3) == 0
      and toward_putting_right(model, doubt, inspected, slot) is some((who, call)) {
    if call is :put_right(_, member) and rng.below(3) == 0 { return (anyone, :take_out(member)) }
    return (if who == :maren and call is not :put_back(_, _) { decider } else { who }, call)
  }

  match rng.below(36) {
    0 => (anyone, :register(if rng.below(2) == 0 { slot } else { none }))
    1..=2 => (anyone, :take_out(grid))
    3 => (anyone, :put_back(grid, slot))
    4 => (anyone, :add_note(grid))
    5..=6 => (anyone, :report(grid))
    7..=9 => (decider, :inspect(doubt, grid, if rng.below(2) == 0 { :right } else { :wrong }))
    10 => (decider, :clear(doubt))
    11..=12 => (decider, :withdraw(doubt, inspected))
    13..=14 => (decider, :relabel(inspected, rng.below(2) == 0))
    15..=17 => (anyone, :widen(doubt, rng.below(4)))
    18..=20 => (decider, :inspect(doubt, grid, :specimen_of(one_up_to(edit rng, model.grids.size))))
    21 => (decider, :put_right(doubt, inspected))
    22..=24 => match model.grids.get(grid)?.spot {
      some(:held_by(holder)) if rng.below(4) > 0 => (holder, :throw_away(grid))
      else => (anyone, :throw_away(grid))
    }
    25..=26 => (model.grids.get(inspected)?.owner else anyone, :relabel(inspected, true))
    else => match model.grids.get(grid)?.spot {
      some(:held_by(holder)) => (holder, :put_back(grid, slot))
      else => (anyone, :take_out(grid))
    }
  }
}

// Rings would seldom come about by chance, so this closes a trail, or puts a ring away and right.
fn toward_putting_right(model: Model, doubt: Int, grid: Int, slot: Slot) -> (Who, Call)? {
  if not model.doubts.has(doubt) { return none }
  trail = model.trail(doubt, grid)
  if trail.size < 2 { return none }
  if model.ring(doubt, grid).is_empty() {
    return (:maren, :inspect(doubt, trail[trail.size - 1], :specimen_of(grid)))
  }

  for member in trail {
    if model.grids[member].spot is :held_by(holder) { return (holder, :put_back(member, slot)) }
  }

  (:maren, :put_right(doubt, grid))
}

// Now and then it's one too many.
fn one_up_to(edit rng: random.Rng, count: Int) -> Int {
  if count == 0 or rng.below(20) == 0 { count + 1 } else { rng.below(count) + 1 }
}

fn answer(client: TestClient, call: Call) -> Answer {
  send(client, call) catch e {
    return match e.kind {
      :invalid => :invalid
      :not_found => :not_found
      :forbidden => :forbidden
      else => panic("{e.message}")
    }
  }

  :accepted
}

// Each call is made from a screen that has just been drawn.
fn send(client: TestClient, call: Call) {
  match call {
    :register(slot) => _ = client.send(Server.moves.register(slot, Label { specimen: "Liver" }))
    :take_out(grid) => takes(client, grid)
    :put_back(grid, slot) => client.send(Server.moves.put_back(sighting(client, grid), slot))
    :throw_away(grid) => throws(client, grid)
    :add_note(grid) => client.send(Server.grids.add_note(grid, "Seen"))
    :relabel(grid, true) => corrects(client, grid)
    :relabel(grid, false) => corrects_preparation(client, grid)
    :report(grid) => reports(client, grid)
    :widen(doubt, back) => client.send(Server.doubts.widen(doubt, back))
    :inspect(doubt, grid, finding) => inspects(client, doubt, grid, finding)
    :withdraw(doubt, grid) => client.send(withdrawal(client, doubt, grid))
    :put_right(doubt, grid) => {
      shown = if on_screen(client, doubt) is none { [] } else { offers(client, doubt) }
      offer = shown.first_where(it => it.ring.links.any(link => link.sighting.number == grid))
      made_up = Ring {
        doubt,
        links: [Link { sighting: sighting(client, grid).value, finding: none }],
      }

      client.send(Server.rings.put_right(Seen.of(offer?.ring else made_up)))
    }
    :clear(number) => {
      shown = on_screen(client, number)
      progress = shown?.progress else Progress { number, findings: [] }
      client.send(Server.doubts.clear(Seen.of(progress), "Fine"))
    }
  }
}

fn in_words(card: GridCard) -> Text {
  place = match card.whereabouts {
    :in_slot(slot) => slot.name()
    :out(loan) => loan.holder
    :thrown_away(by) => "thrown away by {by}"
  }

  "{card.number} {place} {card.mark.name}"
}

fn expected_words(model: Model, grid: Int) -> Text {
  place = match model.grids[grid].spot {
    :in_slot(slot) => slot.name()
    :held_by(who) => Text(who.title)
    :binned_by(who) => "thrown away by {who.title}"
  }

  "{grid} {place} {model.mark(grid).name}"
}

fn lead(card: GridCard, standing: Standing) -> (Text, Outcome) {
  (in_words(card), standing.outcome)
}

fn expected_lead(model: Model, number: Int, grid: Int) -> (Text, Outcome) {
  (expected_words(model, grid), expected_outcome(model, number, grid))
}

fn expected_outcome(model: Model, number: Int, grid: Int) -> Outcome {
  finding = model.doubts[number].found.get(grid) else return :uninspected
  if model.is_settled(number, grid) { :settled(finding) } else { :found(finding) }
}

fn expected_reasons(model: Model, number: Int, grid: Int) -> List<Reason> {
  doubt = model.doubts[number]
  var reasons = model.namers(number, grid).map(other => Reason.specimen_on(other))
  if doubt.shared(grid) is some(back) and back >= doubt.listed {
    reasons.insert(0, :shared_outing(back))
  }

  reasons
}

fn compare_grids(client: TestClient, model: Model) {
  expect client.send(Server.grids.list()).map(in_words)
    == model.grids.keys().map(grid => expected_words(model, grid))

  expect client.send(Server.moves.grids_out()).map(card => card.number).sorted()
    == model.grids.keys().filter(grid => model.grids[grid].spot is :held_by(_))

  for box in client.send(Server.boxes.list()) {
    inside = model.grids.keys().filter(grid => {
      model.grids[grid].spot is :in_slot(slot) and slot.box == box.code
    })

    expect box.grids.sorted() == inside
    expect box.in_doubt == inside.count(grid => model.mark(grid) != :unmarked)
  }
}

fn compare_takers(client: TestClient, model: Model) {
  for number, doubt in model.doubts {
    in_rings = model.grids.keys().filter(grid => not model.ring(number, grid).is_empty())
    if in_rings.is_empty() { continue }
    offered = offers(client, number).flat_map(it => it.corrections).sorted_by(it => it.card.number)
    expect offered.map(it => (it.card.number, it.taken_by))
      == in_rings.map(grid => (grid, doubt.takers.get(grid).map(who => Text(who.title))))
  }
}

// A list is compared long after it was saved, so this also shows that later moves don't change it.
fn compare_doubts(client: TestClient, model: Model) {
  (open, cleared) = (client.send(Server.doubts.open()), client.send(Server.doubts.cleared()))
  newest_first = model.doubts.keys().reversed()
  expect open.doubts.map(it => it.number) == newest_first.filter(it => model.doubts[it].is_open)
  expect cleared.map(it => it.number) == newest_first.filter(it => not model.doubts[it].is_open)
  for row in cleared { expect row.grid == model.doubts[row.number].suspect }
  for notice in open.doubts {
    doubt = model.doubts[notice.number]
    expect notice.suspect == doubt.suspect and notice.short_list == doubt.short_list
    expect notice.findings.sorted_by(it => it.0)
      == doubt.found.keys().sorted().map(it => (it, expected_outcome(model, notice.number, it)))
    expect notice.added == model.added(notice.number)
    for grid in doubt.short_list + notice.added + doubt.found.keys() + [doubt.suspect] {
      expect in_words(open.cards[grid]) == expected_words(model, grid)
    }
  }

  for number, doubt in model.doubts {
    summary = client.send(Server.doubts.one(number))
    leads = doubt.short_list.map(grid => expected_lead(model, number, grid))
    expect lead(summary.suspect.card, summary.suspect.standing)
      == expected_lead(model, number, doubt.suspect)
    expect summary.short_list.map(it => lead(it.card, it.standing)) == leads
    expect summary.added.map(it => lead(it.card, it.standing))
      == model.added(number).map(grid => expected_lead(model, number, grid))
    for grid, _ in model.grids {
      expect (summary.reasons.get(grid) else []) == expected_reasons(model, number, grid)
    }

    expect offers(client, number).map(it => it.ring.links.map(link => link.sighting.number))
      == model.grids.keys()
        .filter(it => model.ring(number, it).first() == it)
        .map(it => model.ring(number, it))
    expect summary.reach == doubt.covered - 1
    expect (summary.clearance is none) == doubt.is_open
    expect summary.still_wrong.sorted()
      == model.grids.keys().filter(it => model.is_still_wrong(number, it))

    ranked = client.send(Server.evidence.of_doubt(summary.number, 0)).companions
    expect ranked.sorted_by(it => it.card.number).map(it => lead(it.card, it.standing)) == leads
    for companion in ranked {
      expect companion.lanes.map(lane => lane.back)
        == [0, 1].filter(back => back < doubt.listed and doubt.met[back].has(companion.card.number))
    }
  }
}

// Each line's step, going by its time, and its words. `times` has when each step began, and the
// server's times are in whole milliseconds.
fn told(happenings: [Happening], times: [Moment]) -> List<(Int, Text)> {
  happenings.map(it => (times.count(time => time.ms() <= it.at.ms()) - 1, "{it.by} {it.deed}"))
}

fn compare_histories(client: TestClient, model: Model, times: [Moment]) {
  events = model.events.reversed()
  expect told(whole_history(client, none), times) == events.map(it => (it.step, it.sentence))

  for slot in slots {
    here = events.filter(it => it.slots.has(slot)).map(it => (it.step, it.sentence))
    expect told(whole_history(client, slot), times) == here

    latest = client.send(Server.history.of_slot(slot))
    expect latest.total == here.size and told(latest.happenings, times) == here[..min(here.size, 4)]
  }

  for grid, _ in model.grids {
    record = client.send(Server.grids.one(grid))
    expect record.found_wrong_in
      == model.doubts.keys()
        .filter(it => not model.doubts[it].is_open and model.is_still_wrong(it, grid))
        .map(it => (it, model.doubts[it].found[grid]))
    expect told(record.happenings, times)
      == events.filter(it => it.grid == grid).map(it => (it.step, it.sentence))
  }
}

fn whole_history(client: TestClient, slot: Slot?) -> List<Happening> {
  var rows = List<Happening>(), page = 1
  loop {
    found = client.send(Server.history.search(slot, Query { page, page_size: 25 }))
    rows.append(found.rows)
    if rows.size >= found.total { return rows }
    page += 1
  }
}
