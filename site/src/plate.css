.drawing { overflow: hidden }
svg { display: block; width: 100%; height: auto }
text { fill: var(--ink) }

.part { cursor: pointer }
.leader { fill: none; stroke: var(--ink); stroke-width: .7 }
.slot { outline: none }
.target, .wash { fill: transparent }
.recess { fill: var(--paper); stroke: var(--ink); stroke-width: 1.2; stroke-linejoin: round }
.slot-number { font: 700 11px var(--font-code); text-anchor: end }

.balloon { fill: var(--paper); stroke: var(--ink); stroke-width: 1.2 }
.balloon-number { font: 700 13px var(--font-heading); text-anchor: middle }
.lettering { display: flex; flex-direction: column; justify-content: center; align-items: start; height: 100% }
.left .lettering { align-items: end }

/* The padding keeps an italic's overhang from being clipped. */
.specimen, .particulars { box-sizing: border-box; max-width: 100%; padding-inline: 3px; overflow: hidden; text-overflow: ellipsis; white-space: nowrap }
.specimen { font: 15px/19px var(--font-heading) }
.particulars { font: 11px/13px var(--font-code); color: var(--soft-ink) }

.unfilled .specimen { font-style: italic; color: var(--soft-ink) }
.unfilled :is(.leader, .balloon) { stroke: var(--faint-ink) }

.mark-to_inspect .wash { fill: var(--amber-wash) }
:is(.mark-suspect, .mark-wrong) .wash { fill: var(--red-wash) }
.part:not(.mark-unmarked) .particulars { color: var(--ink); font-weight: 700 }

.part:is(:hover, .selected) :is(.leader, .balloon, .recess) { stroke: var(--primary-text); stroke-width: 2 }
.selected .recess { fill: color-mix(in srgb, var(--primary-text) 28%, var(--paper)) }
.selected .balloon { fill: var(--primary-text) }
.selected .balloon-number { fill: var(--paper) }
.selected .wash { stroke: var(--primary-text) }
.slot:focus-visible .target { stroke: var(--primary-text); stroke-width: 2; stroke-dasharray: 4 3 }

figcaption { display: flex; flex-wrap: wrap; gap: 1px; background: var(--ink); border-top: 1px solid var(--ink); color: var(--ink) }
figcaption > div { display: grid; align-content: start; flex: 1 1 auto; padding: .4rem .75rem; background: var(--paper); font: 1rem var(--font-heading) }
figcaption small { font: .6875rem/1.6 var(--font-code); letter-spacing: .08em; text-transform: uppercase; color: var(--soft-ink) }
.plate-name { flex-grow: 3 }

/* A phone has room for the box alone, so the callouts are cropped away. */
@media (max-width: 40rem) {
  svg { width: 270%; max-width: none; margin-inline-start: -85% }
  .callout, .leader { display: none }
}
