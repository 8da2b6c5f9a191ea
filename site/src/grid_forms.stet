// The dialogs about a grid.
import editing { Draft }
import widgets/dialog
import widgets/toasts
import ../../share/layouts { grid_name, Slot }
import ../../src/access { Renaming }
import ../../src/cards { GridCard }
import ../../src/grids
import ../../src/moves
import ./layout { Field, FormButtons }

// Without a slot, the new grid stays with the person who registers it.
pub view NewGridDialog(slot: Slot?, on.close) {
  live heading = if slot is some(empty) { "New grid in {empty.name()}" } else { "New grid" }

  <dialog.Dialog aria-label={@heading} on.close={on.close()}>
    <form
      on.submit={
        number = await Server.moves.register(slot, form)
        toasts.show("It's registered as {grid_name(number)}.", kind: :success)
        on.close()
      }
    >
      <h2>{@heading}</h2>
      if slot is none {
        <p class="muted">"It will be with you until you put it in a slot."</p>
      }
      <Field label="Specimen" name="specimen" required placeholder="Mouse liver, control"/>
      <Field label="Preparation" name="preparation" placeholder="70 nm section, Cu 200 mesh"/>
      <FormButtons accept="Register" on.cancel={on.close()}/>
    </form>
  </dialog.Dialog>
}

pub view RelabelDialog(card: GridCard, renaming: Renaming, on.close) {
  var draft = Draft.of(card.label)

  <dialog.Dialog aria-label="Label of {grid_name(card.number)}" on.close={on.close()}>
    <form
      edits={edit @draft}
      key={card.number}
      on.submit={
        await Server.grids.relabel(card.number, form)
        on.close()
      }
    >
      <h2>"Label of {grid_name(card.number)}"</h2>
      <p class="muted">"The history keeps the old label, and says who changed it."</p>
      if renaming is not :accepted {
        <p class="alert warning">
          "This grid has been found with the wrong specimen. "
          if renaming is :settles_finding {
            "A new name will settle the finding, but a change to the preparation alone won't."
          } else {
            "Only a manager can change its specimen's name, but you can change its preparation."
          }
        </p>
      }
      <Field label="Specimen" value={edit @draft.specimen} required/>
      <Field label="Preparation" value={edit @draft.preparation}/>
      <FormButtons accept="Save" on.cancel={on.close()}/>
    </form>
  </dialog.Dialog>
}
