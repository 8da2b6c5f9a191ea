// The first screen, which shows one box at a time.
import icons { Icon }
import widgets/tabs
import ../../src/account
import ../../src/boxes { BoxSummary }
import ../../src/moves
import ./box_forms { EditBoxDialog, NewBoxDialog }
import ./layout { Shell }
import ./plate { Plate }

view BoxesScreen(edit box: Text = "", edit slot: Int? = none) at "/" in Shell {
  live me = await Server.account.me()
  live shelf = await Server.boxes.list()
  live open = await Server.boxes.open(@box)
  live grids_out = await Server.moves.grids_out()
  var is_adding = false

  <title>"Boxes · Grid Box Register"</title>
  <h1 class="sr-only">"Boxes"</h1>
  if @open is some(open) {
    shown = open.box
    <div class="row">
      <tabs.Tabs
        id="boxes"
        aria-label="Boxes"
        items={@shelf}
        selected={shown}
        on.select={(@box, @slot) = (value.code, none)}
      >
        view label(it) { "{it.code} {it.lid.name}" }
      </tabs.Tabs>
      if @me.is_manager {
        <EditBoxButton box={shown}/>
        <button class="ghost small" on.click={@is_adding = true}>
          <Icon name={icons.plus}/>
          "Add a box"
        </button>
      }
    </div>
    <tabs.Panel id="boxes">
      <Plate
        box={shown}
        contents={open.contents}
        grids_out={@grids_out}
        selected={@slot}
        on.select={@slot = value}
      />
    </tabs.Panel>
  } else {
    <div class="empty">
      <h2>"There are no boxes yet"</h2>
      if @me.is_manager {
        <button class="primary" on.click={@is_adding = true}>"Add a box"</button>
      } else {
        <p>"They'll appear here once the facility manager has set them up."</p>
      }
    </div>
  }
  if @is_adding {
    <NewBoxDialog
      on.add={(@box, @slot, @is_adding) = (value, none, false)}
      on.close={@is_adding = false}
    />
  }
}

view EditBoxButton(box: BoxSummary) {
  var is_editing = false

  <button class="ghost small end" on.click={@is_editing = true}>
    <Icon name={icons.pencil}/>
    "Edit box {box.code}"
  </button>
  if @is_editing {
    <EditBoxDialog box={box} on.close={@is_editing = false}/>
  }
}
