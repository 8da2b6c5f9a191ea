// What's known about each slot of a box.
import ../../share/layouts { grid_name, Slot }
import ../../src/cards { GridCard }
import ./grid_words { full_name, place_words }

// A slot is `vacated` while a grid that came out of it is still with someone.
pub type Filling = empty | holds(card: GridCard) | vacated(card: GridCard)

// `grids_out` has the latest to come out at its end.
pub fn filling(slot: Slot, contents: [GridCard], grids_out: [GridCard]) -> Filling {
  if contents.first_where(card => card.whereabouts == :in_slot(slot)) is some(card) {
    return :holds(card)
  }

  away = grids_out.last_where(card => card.whereabouts is :out(loan) and loan.from == slot)
  if away is some(card) { :vacated(card) } else { :empty }
}

pub fn Filling.card(self) -> GridCard? {
  match self {
    :empty => none
    :holds(card) | :vacated(card) => card
  }
}

pub fn Filling.describe(self) -> Text {
  card = @card() else return "empty"
  away = "empty, {grid_name(card.number)} is {place_words(card.whereabouts)}"
  state = if self is :holds(_) { full_name(card) } else { away }
  if card.mark is :unmarked { state } else { "{state}, {card.mark.words}" }
}
