// The first screen, which shows one box at a time.
import icons { Icon }
import widgets/tabs
import ../../src/account
import ../../src/boxes { BoxSummary }
import ./box_forms { EditBoxDialog, NewBoxDialog }
import ./layout { Shell }

view BoxesScreen(edit box: Text = "") at "/" in Shell {
  live me = await Server.account.me()
  live shelf = await Server.boxes.list()
  live shown = @shelf.first_where(it => it.code == @box) else @shelf.first()
  var is_adding = false

  <title>"Boxes · Grid Box Register"</title>
  <h1 class="sr-only">"Boxes"</h1>
  if @shown is some(shown) {
    <div class="row">
      <tabs.Tabs
        id="boxes"
        aria-label="Boxes"
        items={@shelf}
        selected={shown}
        on.select={@box = value.code}
      >
        view label(it) { "{it.code} {it.lid.name}" }
      </tabs.Tabs>
      if @me.is_manager {
        <EditBoxButton box={shown}/>
        <button class="ghost small" on.click={@is_adding = true}>
          <Icon name={icons.plus}/>
          "Add a box"
        </button>
      }
    </div>
    <tabs.Panel id="boxes"><p>"{shown.kind.title}, {shown.lid.location}"</p></tabs.Panel>
  } else {
    <div class="empty">
      <h2>"There are no boxes yet"</h2>
      if @me.is_manager {
        <button class="primary" on.click={@is_adding = true}>"Add a box"</button>
      } else {
        <p>"They'll appear here once the facility manager has set them up."</p>
      }
    </div>
  }
  if @is_adding {
    <NewBoxDialog on.add={(@box, @is_adding) = (value, false)} on.close={@is_adding = false}/>
  }
}

view EditBoxButton(box: BoxSummary) {
  var is_editing = false

  <button class="ghost small end" on.click={@is_editing = true}>
    <Icon name={icons.pencil}/>
    "Edit box {box.code}"
  </button>
  if @is_editing {
    <EditBoxDialog box={box} on.close={@is_editing = false}/>
  }
}
