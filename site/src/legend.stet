// The key to a plate's symbols.
import ./drawings { Disc, Flag, MissingDisc }

pub view Legend() {
  <ul class="legend" aria-label="Key">
    <Symbol meaning="In its slot"><Disc/></Symbol>
    <Symbol meaning="Out with someone"><MissingDisc/></Symbol>
    <Symbol meaning="Suspect, or found wrong"><Disc/><Flag mark={:suspect}/></Symbol>
    <Symbol meaning="Out at the same time: inspect"><Disc/><Flag mark={:to_inspect}/></Symbol>
  </ul>
}

view Symbol(meaning: Str, children: view()) {
  <li><svg viewBox="-24 -24 48 48" aria-hidden="true">children()</svg>{meaning}</li>
}
