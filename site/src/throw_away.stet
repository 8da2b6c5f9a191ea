// The button and the form with which someone throws away a grid that they have.
import calls { Seen }
import icons { Icon }
import widgets/dialog
import widgets/toasts
import ../../share/layouts { grid_name }
import ../../src/cards { GridCard }
import ../../src/grids { Concerns }
import ../../src/moves
import ./grid_words { full_name }
import ./layout { FormButtons, NoteField }

// The form keeps the grid as it was when it was opened, so the server refuses it after any change.
// It outlasts its button, so that the refusal can say where the grid has gone.
var throwing: GridCard? = none

pub view ThrowAwayButton(card: GridCard, ...button) {
  <button aria-label="Throw away {grid_name(card.number)}" on.click={@throwing = card} ...>
    <Icon name={icons.trash_2}/>
    "Throw away"
  </button>
}

// The shell draws this once.
pub view ThrowAwayDialog() {
  if @throwing is some(card) { <ThrowAwayForm card={card}/> }
}

view ThrowAwayForm(card: GridCard) {
  // Unlike the card, these follow the register. An unmarked grid has no findings to wait for.
  live latest = Server.grids.concerns(card.number)
  live is_checking = @latest is none and card.mark is not :unmarked

  <dialog.Dialog aria-label="Throw a grid away" on.close={@throwing = none}>
    <form
      key={card.number}
      on.submit={
        // allow(unchecked-edit): The card is a copy, which no refresh changes.
        await Server.moves.throw_away(Seen.of(card.sighting), form) catch e {
          if e.code != "changed_elsewhere" { fail e }
          fail calls.invalid("{e.message} Close this form to see it as it is now.")
        }

        toasts.show("{grid_name(card.number)} has been thrown away.")
        @throwing = none
      }
    >
      <h2>"Throw away {full_name(card)}"</h2>
      <Warning
        concerns={@latest else Concerns { mark: card.mark, findings: [] }}
        is_checking={@is_checking}
      />
      <p class="alert warning">
        "This can't be undone. The grid stays on record in your name, and can never be moved again."
      </p>
      <NoteField
        label="Reason"
        name="reason"
        placeholder="Torn, dropped or finished with"
        autofocus
      />
      <FormButtons
        accept="Throw it away"
        is_destructive={true}
        is_ready={not @is_checking}
        on.cancel={@throwing = none}
      />
    </form>
  </dialog.Dialog>
}

view Warning(concerns: Concerns, is_checking: Bool) {
  if concerns.mark is :unmarked { return }
  <div class="alert danger" role="alert">
    <p>
      match concerns.mark {
        :suspect => "It's suspect."
        :wrong => "It's marked as the wrong specimen."
        else => "It's marked as one to inspect."
      }
    </p>
    for (doubt, finding) in concerns.findings key doubt {
      <p>"It was found with {finding.in_words()}, in doubt {doubt}."</p>
    }
    if is_checking { <p>"Checking what's been found on it…"</p> }
  </div>
}
