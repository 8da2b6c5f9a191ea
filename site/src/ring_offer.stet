// Offers the manager a ring of swapped grids to put right.
import calls
import widgets/toasts
import ../../share/layouts { grid_name }
import ../../src/rings { Correction, Offer }
import ./grid_parts { GridLink }
import ./grid_words { place_words }

pub view RingOffer(offer: Offer) {
  live decision = calls.deciding_on(offer.ring)
  live is_broken = offer.corrections.any(it => it.card.whereabouts is :thrown_away(_))

  <div class="card stack ring">
    <h2>"Put this swap right"</h2>
    <p class="hint">"No disc moves. Each grid is recorded in the slot where its specimen sits."</p>
    <ul class="list">
      for correction in offer.corrections key correction.card.number {
        card = correction.card
        <li>
          <div>
            <GridLink number={card.number} specimen={card.label.specimen}/>
            <p>{correction_in_words(correction)}</p>
          </div>
        </li>
      }
    </ul>
    if offer.corrections.any(it => it.taken_by is not none) {
      <div class="alert warning">
        for correction in offer.corrections key correction.card.number {
          taker = correction.taken_by else continue
          <p>
            "{grid_name(correction.card.number)} has been taken out by {taker} since its finding."
          </p>
        }
        <p>
          <strong>"Check the discs first."</strong>
          " If they've been swapped back by hand, the record may already be right."
        </p>
      </div>
    }
    if @is_broken {
      <p class="alert warning">
        "This can't be put right, since a grid that's been thrown away never moves again. "
        "Correct the label of any that's left instead."
      </p>
    } else if offer.corrections.any(it => it.card.whereabouts is :out(_)) {
      <p class="alert warning">"They all have to be in slots first."</p>
    }
    <button
      class="primary"
      disabled={@is_broken}
      aria-label="Put it right, for the ring with {grid_name(offer.first)}"
      on.click={
        await Server.rings.put_right(@decision.seen)
        toasts.show("The grids are now recorded where their specimens are.", kind: :success)
      }
    >
      "Put it right"
    </button>
  </div>
}

fn correction_in_words(correction: Correction) -> Text {
  (recorded, actual) = (correction.card.whereabouts, correction.true_place)
  if (recorded, actual) is (:in_slot(from), :in_slot(to)) {
    "Record it in {to.name()}, in place of {from.name()}."
  } else {
    subject = if recorded is :thrown_away(_) { "It was" } else { "It's recorded" }
    verb = if actual is :thrown_away(_) { "was" } else { "is" }
    "{subject} {place_words(recorded)}, but its specimen {verb} {place_words(actual)}."
  }
}
