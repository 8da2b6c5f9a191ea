// The line drawings: each kind of box seen from above, and a grid.
import ../../share/findings { Mark }
import ../../share/layouts { BoxKind }
import ./plate_layout { box_top, cryo_radius, middle, tray_half_width }

pub view BoxOutline(kind: BoxKind, code: Str) {
  <g transform="translate({middle} {box_top})" aria-hidden="true">
    if kind is :cryo_4 { <CryoBox/> } else { <Tray height={plate_layout.box_height(kind)}/> }
    <path class="center-line" d="M0 -14V{plate_layout.box_height(kind) + 20}"/>
    <text class="engraving" x="-14" y={if kind is :cryo_4 { 46 } else { 27 }}>
      {code}
    </text>
  </g>
}

// The cut corner shows which way round the tray goes.
view Tray(height: Int) {
  live side = tray_half_width
  live inner = tray_half_width - 11

  <path class="shadow" d="M{7 - @side} 7H{@side + 7}V{height + 7}H{7 - @side}Z"/>
  <path class="body" d="M{26 - @side} 0H{@side}V{height}H{-@side}V26Z"/>
  <path class="edge" d="M{21 - @inner} 9H{@inner}V{height - 9}H{-@inner}V30Z"/>
  <path class="edge" d="M-36 {height - 17}h72m-72 -4h72"/>
}

view CryoBox() {
  <g transform="translate(0 {cryo_radius})">
    <circle class="shadow" cx="6" cy="6" r={cryo_radius}/>
    <circle class="body" r={cryo_radius}/>
    <circle class="edge" r={cryo_radius - 11}/>
    <path class="notch" d="M-11 {-cryo_radius - 1}L0 {20 - cryo_radius}L11 {-cryo_radius - 1}"/>
    <circle class="body" r="16"/>
    <path class="edge" d="M-13 -9L9 13M-9 -13L13 9"/>
    <path class="center-line" d="M{-cryo_radius - 14} 0H{cryo_radius + 20}"/>
  </g>
}

// A copper mesh in its rim, centered on the origin.
pub view Disc() {
  <circle class="disc" r="13"/>
  <circle class="mesh" r="10"/>
  <path
    class="mesh"
    d="M-6 -8V8M-2 -9.8V9.8M2 -9.8V9.8M6 -8V8M-8 -6H8M-9.8 -2H9.8M-9.8 2H9.8M-8 6H8"
  />
}

// The dashed outline that a manual gives to a part that has been removed.
pub view MissingDisc() { <circle class="missing" r="13"/> }

// The ring round a grid that's in doubt. Its sign tells the marks apart without color.
pub view Flag(mark: Mark) {
  if mark is :unmarked { return }
  <g class="flag" class.alarm={mark is not :to_inspect}>
    <circle class="ring" r="17.5"/>
    <circle class="tag" cx="15" cy="14" r="8.5"/>
    <text class="sign" x="15" y="18.5">
      if mark is :to_inspect { "?" } else { "!" }
    </text>
  </g>
}
