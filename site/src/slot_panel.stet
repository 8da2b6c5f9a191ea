// What's beside the plate when a slot is selected: what's in it, and what can be done there.
import icons { Icon }
import ../../share/layouts { grid_name, Slot }
import ../../src/cards { GridCard }
import ../../src/history
import ./grid_forms { NewGridDialog }
import ./grid_parts { GridLink, MarkBadge, PutButton, TakeButton }
import ./grid_words { place_words }
import ./happenings { Happenings }
import ./report { ReportButton }
import ./slots { Filling }

// `mine` is the grids that the person has out.
pub view SlotPanel(slot: Slot, filling: Filling, mine: List<GridCard>, on.close) {
  var is_registering = false

  <section class="slot-panel card stack" aria-label="Slot {slot.name()}" tabindex="-1">
    <header class="row">
      <h2>"Slot {slot.name()}"</h2>
      <button class="ghost icon small end" aria-label="Close the slot" on.click={on.close()}>
        <Icon name={icons.x}/>
      </button>
    </header>
    if filling is :holds(card) {
      <Occupant card={card}/>
      if not mine.is_empty() {
        <p class="hint">"This slot is occupied, so choose an empty one for what you have out."</p>
      }
    } else {
      <Vacancy slot={slot} filling={filling} mine={mine}/>
      <button on.click={@is_registering = true}>
        <Icon name={icons.plus}/>
        "Register a new grid here"
      </button>
    }
    <SlotHistory slot={slot}/>
    if @is_registering {
      <NewGridDialog slot={slot} on.close={@is_registering = false}/>
    }
  </section>
}

view Occupant(card: GridCard) {
  <div>
    <GridLink number={card.number} specimen={card.label.specimen}/>
    " "
    <MarkBadge mark={card.mark}/>
    <p class="hint">{card.label.preparation}</p>
  </div>
  <div class="row">
    <TakeButton card={card}/>
    <ReportButton card={card}>"Report"</ReportButton>
  </div>
}

view Vacancy(slot: Slot, filling: Filling, mine: List<GridCard>) {
  <p>
    "Empty."
    if filling is :vacated(card) {
      " {grid_name(card.number)} came out of here, and is {place_words(card.whereabouts)}."
    }
  </p>
  for card in mine {
    is_home = card.whereabouts is :out(loan) and loan.from == slot
    <PutButton
      card={card}
      slot={slot}
      class={if is_home or mine.size == 1 { "primary" } else { "" }}
    >
      <Icon name={icons.arrow_down_to_line}/>
      "Put {grid_name(card.number)} in {slot.name()}"
    </PutButton>
  }
}

view SlotHistory(slot: Slot) {
  live latest = Server.history.of_slot(slot)

  if @latest is some(latest) {
    <h3>"History of this slot"</h3>
    if latest.total == 0 { <p class="hint">"No grid has ever been in this slot."</p> }
    <Happenings happenings={latest.happenings}/>
    if latest.total > latest.happenings.size {
      <a href="/history?box={slot.box}&slot={slot.number}">"See all {latest.total} moves"</a>
    }
  }
}
