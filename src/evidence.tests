import server/scenarios { TestClient, wait }
import ./account { joined }
import ./doubts { tangled }
import ./main { play }
import ./moves { puts, slot, stocked, takes }

with scenarios

// Each companion's number, and the whole minutes that it was out with the suspect.
fn minutes_together(found: Evidence) -> List<(Int, Int)> {
  found.companions.map(it => (it.card.number, it.together.ms() / 60_000))
}

fn about(who: TestClient, back: Int) -> Evidence { who.send(Server.evidence.of_doubt(1, back)) }

test "a grid that shared hands and slots with the suspect comes before one that was out longer" {
  play(() => {
    found = about(tangled().1, 0)
    expect minutes_together(found) == [(2, 60), (3, 120)]
    expect found.companions[0].clues
      == [:same_hands("Ann"), :took_suspects_slot(slot(1)), :lost_slot_to_suspect(slot(2))]
    expect found.companions[1].clues.is_empty()
    expect found.trip.from == slot(1) and found.trip.to == slot(2) and not found.is_cut_short
  })
}

test "a report cuts an outing short, and the one before can still be looked at" {
  play(() => {
    (maren, ann) = (stocked(), joined("Ann"))
    takes(maren, 2)
    takes(ann, 1)
    puts(ann, 1, 1)
    puts(maren, 2, 2)
    takes(ann, 1)
    for _ in 0..2 {
      takes(maren, 3)
      wait(10m)
      puts(maren, 3, 3)
      wait(5m)
    }

    _ = ann.send(Server.doubts.raise(1, "Cilia."))
    takes(maren, 4)
    puts(ann, 1, 1)
    takes(ann, 1)
    expect about(ann, 0).is_cut_short and about(ann, 0).outing_count == 3
    expect minutes_together(about(ann, 0)) == [(3, 20)]
    expect minutes_together(about(ann, 1)) == [(2, 0)]
    expect minutes_together(about(ann, 2)) == []
    expect about(ann, each(-1, 3)) fails e and e.kind is :not_found
  })
}

test "someone who had a grid only before or after the suspect's outing is no clue" {
  play(() => {
    (maren, ann) = (stocked(), joined("Ann"))
    takes(ann, 2)
    takes(maren, 2)
    takes(ann, 1)
    puts(ann, 1, 1)
    takes(ann, 2)
    _ = ann.send(Server.doubts.raise(1, "Cilia."))
    lung = copy about(ann, 0).companions[0]
    expect lung.trips[0].spells.map(spell => spell.holder) == ["Ann", "Maren", "Ann"]
    expect lung.clues.is_empty()
  })
}
