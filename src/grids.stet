// The catalog of grids, and what people add to one's record apart from moving it.
import calls { Edit }
import server/backend { Tx, User }
import ../share/findings { Finding, Mark }
import ../share/texts { Label, Note }
import ./access { Renaming }
import ./cards { GridCard }
import ./doubt_ledger
import ./highlights
import ./history { Happening }
import ./inspections
import ./ledger
import ./roles { Role }
import ./state { State }
import ./words

// `found_wrong_in` has the cleared doubts that keep it marked, each with its finding.
pub data GridRecord {
  card: GridCard,
  found_wrong_in: List<(Int, Finding)>,
  may_relabel: Bool,
  renaming: Renaming,
  happenings: List<Happening>,
}

// What someone should know before they throw a grid away. `findings` has each unsettled finding of
// wrong on it, after its doubt's number.
pub data Concerns { mark: Mark, findings: List<(Int, Finding)> }

export query list(user: User, db: State) -> List<GridCard> {
  claim if succeeds { cards.are_marked_right(db, result) }

  cards.for_grids(db, user, db.grids.all().keys())
}

export query one(user: User, db: State, number: Int) -> GridRecord {
  claim if succeeds { result.card.mark == highlights.mark_of(db, number) }

  GridRecord {
    card: cards.for_grid(db, user, number),
    found_wrong_in: findings_on(db, number, inspections.cleared_doubts_against(db, number)),
    may_relabel: access.may_relabel(db, user, number),
    renaming: access.renaming(db, user, number),
    happenings: history.of_grid(db, number),
  }
}

export query concerns(user: User, db: State, number: Int) -> Concerns {
  claim if succeeds {
    result.mark == highlights.mark_of(db, number)
      and (every doubt: Int {
        result.findings.any(it => it.0 == doubt) == highlights.is_doubt_against(db, doubt, number)
      })
      and every it in result.findings {
        db.doubts.row(it.0) is some(doubt) and doubt.findings.get(number) == it.1
      }
  }

  Concerns {
    mark: cards.for_grid(db, user, number).mark,
    findings: findings_on(db, number, inspections.all_doubts_against(db, number)),
  }
}

fn findings_on(db: State, number: Int, doubts: [Int]) -> List<(Int, Finding)> {
  doubts.map(doubt => (doubt, doubt_ledger.doubt(db, doubt).findings[number]))
}

// A note is how a mistake in the history gets put right, since the line itself has to stay.
export mutation add_note(edit db: State, edit tx: Tx, number: Int, note: Note) {
  ledger.add_note(edit db, access.stamp(db, tx), number, note)
}

export mutation relabel(
  user: User,
  edit db: State,
  edit tx: Tx,
  number: Int,
  change: Edit<Label>,
) -> Label {
  // A grid that's known to be wrong keeps its name, unless a manager changes it.
  claim if user.role < Role.manager.rank() and highlights.is_wrong_in_any_doubt(old db, number) {
    db.grids.row(number)?.label.specimen == (old db).grids.row(number)?.label.specimen
  }

  saved = access.grid_to_relabel(db, user, number).label
  label = change.over(saved)
  if label.specimen != saved.specimen { access.check_may_rename(db, user, number) }
  words.check_title(label.specimen, "specimen")
  ledger.relabel(edit db, access.stamp(db, tx), number, label)
  label
}
