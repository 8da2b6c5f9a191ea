// A box drawn as a plate in a workshop manual, with a numbered callout for each slot.
import ../../share/layouts { grid_name, Slot }
import ../../src/boxes { BoxSummary }
import ../../src/cards { GridCard }
import ./drawings { BoxOutline, Disc, Flag, MissingDisc }
import ./grid_words { place_words }
import ./plate_layout { Spot }
import ./slots { Filling }

pub view Plate(
  box: BoxSummary,
  contents: List<GridCard>,
  grids_out: List<GridCard>,
  selected: Int?,
  on.select: Int,
) {
  <figure class="framed">
    <div class="drawing">
      <svg
        viewBox="0 0 {plate_layout.width} {plate_layout.height(box.kind)}"
        role="group"
        aria-label="Diagram of box {box.code}"
      >
        <BoxOutline kind={box.kind} code={box.code}/>
        for number in 1..=box.kind.slot_count {
          slot = Slot { box: box.code, number }
          <Part
            slot={slot}
            spot={plate_layout.spot(box.kind, number)}
            filling={slots.filling(slot, contents, grids_out)}
            is_selected={selected == number}
            on.select={on.select(number)}
          />
        }
      </svg>
    </div>
    <TitleBlock box={box}/>
  </figure>
}

// One slot, with its leader and its callout. A click on any of them selects it.
view Part(slot: Slot, spot: Spot, filling: Filling, is_selected: Bool, on.select) {
  live mark = filling.card()?.mark else :unmarked

  <g
    class="part mark-{@mark.name}"
    role="presentation"
    class.selected={is_selected}
    class.unfilled={filling is not :holds(_)}
    on.click={on.select()}
  >
    <path
      class="leader"
      d="M{spot.slot.x} {spot.slot.y}L{spot.bend.x} {spot.bend.y}H{spot.balloon.x}"
    />
    <g
      class="slot"
      transform="translate({spot.slot.x} {spot.slot.y})"
      role="button"
      tabindex="0"
      aria-label="Slot {slot.name()}: {filling.describe()}"
      aria-pressed={is_selected}
      data-slot={slot.number}
      on.keydown.enter={on.select()}
      on.keydown.space.prevent={on.select()}
    >
      <rect class="target" x="-30" y="-32" width="60" height="64"/>
      <path class="recess" d="M0 -25L22 0L0 25L-22 0Z"/>
      match filling {
        :holds(_) => <Disc/>
        :vacated(_) => <MissingDisc/>
        :empty => {}
      }
      <Flag mark={@mark}/>
      <text class="slot-number" x="-14" y="-16">"{slot.number}"</text>
    </g>
    <Callout number={slot.number} spot={spot} filling={filling}/>
  </g>
}

// Screen readers get the same from the slot's own label.
view Callout(number: Int, spot: Spot, filling: Filling) {
  <g
    class="callout"
    class.left={spot.is_left()}
    transform="translate({spot.balloon.x} {spot.balloon.y})"
    aria-hidden="true"
    data-tip={filling.card()?.label.in_full()}
  >
    <rect
      class="wash"
      x={if spot.is_left() { -252 } else { -16 }}
      y="-17"
      width="268"
      height="34"
      rx="3"
    />
    <circle class="balloon" r="12"/>
    <text class="balloon-number" y="4.5">"{number}"</text>

    // Only the browser knows how wide a name is in its fonts, and it can't shorten SVG's own text.
    <foreignObject x={if spot.is_left() { -252 } else { 17 }} y="-17" width="235" height="34">
      <div class="lettering">
        if filling.card() is some(card) {
          <div class="specimen" dir="auto">{card.label.specimen}</div>
          <div class="particulars">{particulars(card)}</div>
        } else {
          <div class="specimen">"empty"</div>
        }
      </div>
    </foreignObject>
  </g>
}

fn particulars(card: GridCard) -> Text {
  var text = grid_name(card.number)
  if card.mark is not :unmarked { text.add(" {card.mark.words.upper_ascii()}") }
  if card.whereabouts is :out(_) { text.add(" {place_words(card.whereabouts)}") }
  text
}

view TitleBlock(box: BoxSummary) {
  <figcaption>
    <div class="plate-name"><small>"Plate {box.code}"</small><strong>{box.lid.name}</strong></div>
    <div><small>"Kind"</small>{box.kind.title}</div>
    if not box.lid.location.is_blank() { <div><small>"Kept in"</small>{box.lid.location}</div> }
    <div><small>"Occupied"</small>"{box.grids.size} of {box.kind.slot_count}"</div>
  </figcaption>
}
