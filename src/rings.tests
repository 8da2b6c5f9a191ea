import calls { ExportCall }
import tasks
import server/scenarios { TestClient }
import ./doubts { clearing, inspection, inspects, marks, withdrawal }
import ./grids { corrects, corrects_preparation }
import ./inspections { four_grids, line_count, reports, takes_together }
import ./main { play }
import ./moves { places, puts, slot, takes, taking }

with scenarios

pub fn offers(who: TestClient, doubt: Int) -> List<Offer> { who.send(Server.rings.of_doubt(doubt)) }

// The call that confirms a doubt's first ring, from a screen that has just been drawn.
fn confirmation(who: TestClient, doubt: Int = 1) -> ExportCall<()> {
  Server.rings.put_right(Seen.of(offers(who, doubt)[0].ring))
}

pub fn finds_swap(who: TestClient, doubt: Int, one: Int = 1, other: Int = 2) {
  inspects(who, doubt, one, :specimen_of(other))
  inspects(who, doubt, other, :specimen_of(one))
}

// In doubt 1, about G-001, that and G-002 each have the other's specimen. Returns the manager and
// Ann.
fn swapped() -> (TestClient, TestClient) {
  (maren, ann) = four_grids()
  reports(ann, 1)
  finds_swap(maren, 1)
  (maren, ann)
}

test "a ring of three is put right, which is a move for old screens but isn't an outing" {
  play(() => {
    (maren, ann) = four_grids()
    reports(ann, 1)
    inspects(maren, 1, 1, :specimen_of(2))
    expect marks(ann)[1] == "to inspect"
    inspects(maren, 1, 2, :specimen_of(3))
    for named in [2, 3] { expect inspects(maren, 1, 3, :specimen_of(named)) fails _ }
    expect offers(maren, 1).is_empty()
    inspects(maren, 1, 3, :specimen_of(1))

    from_old_screen = taking(ann, 2)
    expect ann.send(confirmation(ann)) fails e and e.kind is :forbidden
    maren.send(confirmation(maren))
    expect places(ann) == ["A3", "A1", "A2", "A4"] and marks(ann) == ["suspect", "", "", ""]
    expect ann.send(from_old_screen) fails e and e.message.ends_with("It's in A1.")
    reports(ann, 2)
    expect ann.send(Server.doubts.one(2)).short_list.is_empty()
    corrects(ann, 2)  // It's still hers.
  })
}

test "a ring isn't put right while one of its grids is out, or from a screen that missed a move" {
  play(() => {
    (maren, ann) = swapped()
    from_old_screen = confirmation(maren)
    takes(ann, 2)
    lines = line_count(ann)
    for call in [from_old_screen, confirmation(maren)] {
      expect maren.send(call) fails e and e.message.starts_with("G-002 is with Ann.")
    }

    expect line_count(ann) == lines
    puts(ann, 2, 7)
    expect maren.send(from_old_screen) fails e and e.message.contains("since you looked")
    maren.send(confirmation(maren))
    expect places(ann) == ["A7", "A1", "A3", "A4"]
  })
}

test "a ring isn't put right if anything about it has changed, even if it changed back" {
  play(() => {
    (maren, ann) = swapped()
    (from_old_screen, grid) = (confirmation(maren), each(1, 2))
    match each(0..5) {
      0 => takes_together(ann, [grid])
      1 => corrects_preparation(ann, grid)
      2 => corrects(ann, grid)
      3 => maren.send(withdrawal(maren, 1, grid))
      else => maren.send(clearing(maren))
    }

    if each(false, true) and maren.send(Server.doubts.cleared()).is_empty() { finds_swap(maren, 1) }
    expect maren.send(from_old_screen) fails _
    expect places(ann) == ["A1", "A2", "A3", "A4"]
  })
}

test "a swap that two doubts have found is put right just once" {
  play(() => {
    (maren, ann) = swapped()
    reports(ann, 2)
    finds_swap(maren, 2)
    confirmations = [confirmation(maren, 1), confirmation(maren, 2)]
    maren.send(confirmations[0])
    expect maren.send(Server.doubts.one(2)).inspected.all(it => it.standing.is_settled)
    expect offers(maren, 1).is_empty() and offers(maren, 2).is_empty()
    for call in confirmations { expect maren.send(call) fails _ }
    expect places(ann) == ["A2", "A1", "A3", "A4"]

    for number in 1..=2 {
      maren.send(Server.doubts.clear(Seen.of(maren.send(Server.doubts.one(number)).progress), "OK"))
    }

    expect marks(ann) == ["", "", "", ""]
  })
}

test "a finding that was made before its grid was put right doesn't land on the other disc" {
  play(() => {
    (maren, ann) = swapped()
    reports(ann, 2)
    late = inspection(maren, each(1, 2), 1, :specimen_of(2))
    maren.send(confirmation(maren))
    expect maren.send(late) fails e and e.message.contains("put right since you looked")
  })
}

test "of two confirmations and a take that are sent at once, just one is recorded" {
  play(() => {
    (maren, ann) = swapped()
    reports(ann, 2)
    finds_swap(maren, 2)
    (people, rivals) =
      ([maren, maren, ann], [confirmation(maren, 1), confirmation(maren, 2), taking(ann, 2)])
    simulate(only: [], () => {
      replies = tasks.map_index(3, i => people[i].post_call(rivals[i]))
      expect replies.count(reply => reply.status() == 200) == 1
      expect places(ann)[..2]
        == if replies[2].status() == 200 { ["A1", "Ann"] } else { ["A2", "A1"] }
    })
  })
}
