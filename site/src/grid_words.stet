// The words for a grid, and for where it is.
import ../../share/layouts { grid_name }
import ../../src/cards { GridCard, Whereabouts }

pub fn full_name(card: GridCard) -> Text { "{grid_name(card.number)} {card.label.specimen}" }

pub fn place_words(whereabouts: Whereabouts) -> Text {
  match whereabouts {
    :in_slot(slot) => "in {slot.name()}"
    :out(loan) => if loan.is_mine { "with you" } else { "with {loan.holder}" }
    :thrown_away(by) => "thrown away by {by}"
  }
}
