// The button and the form with which someone throws away a grid that they have.
import calls { Seen }
import icons { Icon }
import widgets/dialog
import widgets/toasts
import ../../share/layouts { grid_name }
import ../../src/cards { GridCard }
import ../../src/moves
import ./layout { FormButtons, NoteField }
import ./slots { full_name }

// The form keeps the grid as it was when it was opened, so the server refuses it after any change.
// It outlasts its button, so that the refusal can say where the grid has gone.
var throwing: GridCard? = none

pub view ThrowAwayButton(card: GridCard, ...button) {
  <button aria-label="Throw away {grid_name(card.number)}" on.click={@throwing = card} ...>
    <Icon name={icons.trash_2}/>
    "Throw away"
  </button>
}

// The shell draws this once.
pub view ThrowAwayDialog() {
  card = @throwing else return

  <dialog.Dialog aria-label="Throw a grid away" on.close={@throwing = none}>
    <form
      key={card.number}
      on.submit={
        // allow(unchecked-edit): The card is a copy, which no refresh changes.
        await Server.moves.throw_away(Seen.of(card.sighting), form) catch e {
          if e.code != "changed_elsewhere" { fail e }
          fail calls.invalid("{e.message} Close this form to see it as it is now.")
        }

        toasts.show("{grid_name(card.number)} has been thrown away.")
        @throwing = none
      }
    >
      <h2>"Throw away {full_name(card)}"</h2>
      <p class="alert warning">
        "This can't be undone. The grid stays on record in your name, and can never be moved again."
      </p>
      <NoteField
        label="Reason"
        name="reason"
        placeholder="Torn, dropped or finished with"
        autofocus
      />
      <FormButtons accept="Throw it away" is_destructive={true} on.cancel={@throwing = none}/>
    </form>
  </dialog.Dialog>
}
