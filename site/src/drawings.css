.shadow { fill: var(--ink); opacity: .16 }
.body { fill: var(--plastic); stroke: var(--ink); stroke-width: 2; stroke-linejoin: round }
.edge { fill: none; stroke: var(--ink); stroke-width: .6 }
.notch { fill: var(--paper); stroke: var(--ink); stroke-width: 2; stroke-linejoin: round }
.center-line { fill: none; stroke: var(--faint-ink); stroke-width: .6; stroke-dasharray: 16 4 3 4 }
.engraving { fill: var(--ink); font: 700 15px var(--font-heading); letter-spacing: 1px; text-anchor: end }

.disc { fill: var(--copper); stroke: var(--ink); stroke-width: 1.1 }
.mesh { fill: none; stroke: #5c2c0c; stroke-width: .6 }
.missing { fill: none; stroke: var(--ink); stroke-width: 1.1; stroke-dasharray: 3 2.8 }

.flag { --mark: var(--amber); --sign: #26221c }
.flag.alarm { --mark: var(--red); --sign: var(--paper) }
.ring { fill: none; stroke: var(--mark); stroke-width: 4.5 }
.tag { fill: var(--mark); stroke: var(--paper); stroke-width: 1.2 }
.sign { fill: var(--sign); font: 700 13px var(--font-sans); text-anchor: middle }
