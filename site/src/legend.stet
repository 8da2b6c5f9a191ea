// The keys to a plate: its symbols, and the parts list that stands in for its callouts on a phone.
import ../../src/cards { GridCard }
import ./drawings { Disc, Flag, MissingDisc }
import ./grid_parts { GridLink, MarkBadge }

pub view Legend() {
  <ul class="legend" aria-label="Key">
    <Symbol meaning="In its slot"><Disc/></Symbol>
    <Symbol meaning="Out with someone"><MissingDisc/></Symbol>
    <Symbol meaning="Suspect, or found wrong"><Disc/><Flag mark={:suspect}/></Symbol>
    <Symbol meaning="In doubt: inspect"><Disc/><Flag mark={:to_inspect}/></Symbol>
  </ul>
}

view Symbol(meaning: Str, children: view()) {
  <li><svg viewBox="-24 -24 48 48" aria-hidden="true">children()</svg>{meaning}</li>
}

pub view PartsList(contents: List<GridCard>) {
  if contents.is_empty() { return }
  <section class="narrow-only">
    <h2>"In this box"</h2>
    <ol class="list parts-list">
      for card in contents {
        :in_slot(slot) = card.whereabouts else continue
        <li>
          <b>"{slot.number}"</b>
          <div><GridLink number={card.number} specimen={card.label.specimen}/></div>
          <MarkBadge mark={card.mark}/>
        </li>
      }
    </ol>
  </section>
}
