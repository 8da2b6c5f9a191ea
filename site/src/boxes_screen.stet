// The first screen, which shows one box at a time.
import icons { Icon }
import widgets/tabs
import ../../share/layouts { Slot }
import ../../src/account
import ../../src/boxes { BoxSummary, OpenBox }
import ../../src/cards { GridCard }
import ../../src/doubts
import ../../src/moves
import ./box_forms { EditBoxDialog, NewBoxDialog }
import ./doubt_notice { DoubtNotice }
import ./grids_out { GridsOut }
import ./layout { Shell }
import ./legend { Legend, PartsList }
import ./no_boxes { NoBoxes }
import ./plate { Plate }
import ./slot_panel { SlotPanel }
import ./slots

// Any more would push the plate off the screen.
const most_notices = 2

// The box and the slot are kept in the address, so other screens can link to a slot.
view BoxesScreen(edit box: Text = "", edit slot: Int? = none) at "/" in Shell {
  live me = await Server.account.me()
  live shelf = await Server.boxes.list()
  live open = await Server.boxes.open(@box)
  live grids_out = await Server.moves.grids_out()
  live notices = await Server.doubts.open()
  live open_doubts = @notices.doubts
  var is_adding = false

  <title>"Boxes · Grid Box Register"</title>
  <h1 class="sr-only">"Boxes"</h1>
  for i, doubt in @open_doubts if i < most_notices {
    <DoubtNotice doubt={doubt} cards={@notices.cards}/>
  }
  if @open_doubts.size > most_notices {
    <a href="/doubts">"See all {@open_doubts.size} open doubts"</a>
  }
  if @open is some(open) {
    <div class="row shelf">
      <BoxTabs shelf={@shelf} shown={open.box} on.select={(@box, @slot) = (value, none)}/>
      if @me.is_manager {
        <EditBoxButton box={open.box}/>
        <button class="ghost small" on.click={@is_adding = true}>
          <Icon name={icons.plus}/>
          "Add a box"
        </button>
      }
    </div>
    <tabs.Panel id="boxes">
      <Bench
        open={open}
        grids_out={@grids_out}
        selected={@slot}
        on.select={(@box, @slot) = (open.box.code, value)}
      />
    </tabs.Panel>
  } else {
    <NoBoxes is_manager={@me.is_manager} on.add={@is_adding = true}/>
  }
  if @is_adding {
    <NewBoxDialog
      on.add={(@box, @slot, @is_adding) = (value, none, false)}
      on.close={@is_adding = false}
    />
  }
}

view BoxTabs(shelf: List<BoxSummary>, shown: BoxSummary, on.select: Text) {
  <tabs.Tabs
    id="boxes"
    aria-label="Boxes"
    items={shelf.map(box => box.code)}
    selected={shown.code}
    on.select={on.select(value)}
  >
    view label(code) {
      box = shelf.first_where(it => it.code == code) else return
      <span class="box-code">{code}</span>
      " {box.lid.name} "
      if box.in_doubt > 0 { <span class="badge warning">"{box.in_doubt} in doubt"</span> }
    }
  </tabs.Tabs>
}

// The plate, with the selected slot and the grids that are out beside it.
view Bench(open: OpenBox, grids_out: List<GridCard>, selected: Int?, on.select: Int?) {
  live mine = grids_out.filter(card => card.whereabouts is :out(loan) and loan.is_mine)
  live theirs = grids_out.filter(card => not @mine.has(card))

  <div class="bench">
    <div>
      <Plate
        box={open.box}
        contents={open.contents}
        grids_out={grids_out}
        selected={selected}
        on.select={on.select(value)}
      />
      <Legend/>
    </div>
    <aside class="stack">
      if selected is some(number) and open.box.kind.has_slot(number) {
        slot = Slot { box: open.box.code, number }
        <SlotPanel
          key={slot.name()}
          slot={slot}
          filling={slots.filling(slot, open.contents, grids_out)}
          mine={@mine}
          on.close={on.select(none)}
        />
      }
      <GridsOut mine={@mine} theirs={@theirs}/>
      <PartsList contents={open.contents}/>
    </aside>
  </div>
}

view EditBoxButton(box: BoxSummary) {
  var is_editing = false

  <button class="ghost small end" on.click={@is_editing = true}>
    <Icon name={icons.pencil}/>
    "Edit box {box.code}"
  </button>
  if @is_editing {
    <EditBoxDialog box={box} on.close={@is_editing = false}/>
  }
}
