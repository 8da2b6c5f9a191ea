// The dialogs about a grid.
import widgets/dialog
import widgets/toasts
import ../../share/layouts { grid_name, Slot }
import ../../src/moves
import ./layout { Field, FormButtons }

// Without a slot, the new grid stays with the person who registers it.
pub view NewGridDialog(slot: Slot?, on.close) {
  live heading = if slot is some(empty) { "New grid in {empty.name()}" } else { "New grid" }

  <dialog.Dialog aria-label={@heading} on.close={on.close()}>
    <form
      on.submit={
        number = await Server.moves.register(slot, form)
        toasts.show("It's registered as {grid_name(number)}.", kind: :success)
        on.close()
      }
    >
      <h2>{@heading}</h2>
      if slot is none {
        <p class="muted">"It will be with you until you put it in a slot."</p>
      }
      <Field label="Specimen" name="specimen" required placeholder="Mouse liver, control"/>
      <Field label="Preparation" name="preparation" placeholder="70 nm section, Cu 200 mesh"/>
      <FormButtons accept="Register" on.cancel={on.close()}/>
    </form>
  </dialog.Dialog>
}
