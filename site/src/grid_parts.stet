// The pieces that stand for a grid, and the buttons that move one, on any screen.
import calls
import icons { Icon }
import widgets/dialog
import widgets/toasts
import ../../share/findings { Mark }
import ../../share/layouts { grid_name, Slot }
import ../../src/cards { GridCard, Whereabouts }
import ../../src/moves
import ./grid_words { place_words }

pub view GridLink(number: Int, specimen: Str) {
  <a class="grid-link" href="/grids/{number}"><code>{grid_name(number)}</code>" {specimen}"</a>
}

pub view MarkBadge(mark: Mark) {
  if mark is :unmarked { return }
  <span class="badge" class.warning={mark is :to_inspect} class.danger={mark is not :to_inspect}>
    {mark.words}
  </span>
}

pub view PlaceLink(whereabouts: Whereabouts) {
  if whereabouts is :in_slot(slot) {
    <a href="/?box={slot.box}&slot={slot.number}">{place_words(whereabouts)}</a>
  } else {
    <span>{place_words(whereabouts)}</span>
  }
}

pub view GridAndPlace(card: GridCard) {
  <p>
    <GridLink number={card.number} specimen={card.label.specimen}/>
    ", now "
    <PlaceLink whereabouts={card.whereabouts}/>
  </p>
}

pub view TakeButton(card: GridCard) {
  live name = grid_name(card.number)
  live decision = calls.deciding_on(card.sighting)

  fn record_taking() {
    taken = @name
    await Server.moves.take_out(@decision.seen)
    toasts.show("{taken} is with you.", kind: :success)
  }

  match card.whereabouts {
    :in_slot(_) => <button class="primary" on.click={await record_taking()}>
      <Icon name={icons.arrow_up_from_line}/>
      "Take out {@name}"
    </button>
    :out(loan) => <button
      class="small"
      aria-label="Take over {@name}"
      on.click={
        detail =
          "The register has it with {loan.holder}. Take it over only if it's in your hands now."
        if await dialog.confirm("Do you have {@name}?", detail, accept: "I have it") {
          await record_taking()
        }
      }
    >
      "Take over"
    </button>
    :thrown_away(_) => {}
  }
}

pub view PutButton(card: GridCard, slot: Slot, children: view(), ...button) {
  live decision = calls.deciding_on(card.sighting)

  <button
    on.click={
      done = "{grid_name(card.number)} is in {slot.name()}."
      await Server.moves.put_back(@decision.seen, slot)
      toasts.show(done, kind: :success)
    }
    ...
  >
    children()
  </button>
}

// The likeliest next move for a grid that's out.
pub view LoanButton(card: GridCard) {
  :out(loan) = card.whereabouts else return

  if not loan.is_mine {
    <TakeButton card={card}/>
  } else if loan.from is some(slot) {
    <PutButton
      card={card}
      slot={slot}
      class="small"
      aria-label="Put {grid_name(card.number)} back in {slot.name()}"
    >
      "Put back in {slot.name()}"
    </PutButton>
  }
}
