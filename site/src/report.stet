// The button and the form with which anyone reports a grid as suspect.
import icons { Icon }
import widgets/dialog
import widgets/toasts
import ../../share/layouts { grid_name }
import ../../src/cards { GridCard }
import ../../src/doubts
import ./grid_words { full_name }
import ./layout { FormButtons, NoteField }

// The dialog keeps the grid that it was opened for, even if another then takes its slot.
var reporting: GridCard? = none

pub view ReportButton(card: GridCard, children: view(), ...button) {
  <button aria-label="Report {grid_name(card.number)} as suspect" on.click={@reporting = card} ...>
    <Icon name={icons.flag}/>
    children()
  </button>
}

// The shell draws this once.
pub view ReportDialog() {
  card = @reporting else return

  <dialog.Dialog aria-label="Report a suspect grid" on.close={@reporting = none}>
    <form
      key={card.number}
      on.submit={
        number = await Server.doubts.raise(card.number, form)
        toasts.show("Doubt {number} is open, and its grids are marked for everyone.")
        @reporting = none
      }
    >
      <h2>"Report {full_name(card)}"</h2>
      <p class="muted">
        "The other grids that were out during its last outing will be highlighted, until the facility manager has looked into it. "
        "If it's out now, so will those from the outing before."
      </p>
      <NoteField label="What did you see?" name="reason" autofocus/>
      <FormButtons accept="Report as suspect" on.cancel={@reporting = none}/>
    </form>
  </dialog.Dialog>
}
