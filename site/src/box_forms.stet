// The manager's dialogs for adding a box and editing one.
import editing { Draft }
import widgets/dialog
import ../../share/layouts { BoxCode, BoxKind }
import ../../src/boxes { BoxSummary, Lid }
import ./layout { Field, FormButtons }

pub view NewBoxDialog(on.add: Text, on.close) {
  fn add(code: BoxCode, kind: BoxKind, lid: Lid) {
    await Server.boxes.add(code, kind, lid)
    await on.add(code)
  }

  <dialog.Dialog aria-label="New box" on.close={on.close()}>
    <form on.submit={await add(form)}>
      <h2>"New box"</h2>
      <p class="muted">
        "Its code begins each slot's name, as in A5. That and its kind are for good."
      </p>
      <Field label="Code" name="code" required autocapitalize="characters" autocomplete="off"/>
      <label>
        "Kind"
        <select name="kind">
          for kind in BoxKind.all { <option value={kind.name}>{kind.title}</option> }
        </select>
      </label>
      <Field label="Name" name="name" required autocomplete="off"/>
      <Field label="Kept in" name="location" placeholder="Desiccator 2, top shelf"/>
      <FormButtons accept="Add box" on.cancel={on.close()}/>
    </form>
  </dialog.Dialog>
}

pub view EditBoxDialog(box: BoxSummary, on.close) {
  var draft = Draft.of(box.lid)

  <dialog.Dialog aria-label="Box {box.code}" on.close={on.close()}>
    <form
      edits={edit @draft}
      key={box.code}
      on.submit={
        await Server.boxes.describe(box.code, form)
        on.close()
      }
    >
      <h2>"Box {box.code}"</h2>
      <Field label="Name" value={edit @draft.name} required/>
      <Field label="Kept in" value={edit @draft.location}/>
      <FormButtons accept="Save" on.cancel={on.close()}/>
    </form>
  </dialog.Dialog>
}
