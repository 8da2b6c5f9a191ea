.timeline { --names: 15rem; padding: .75rem 1rem }

.lane { display: grid; grid-template-columns: var(--names) minmax(0, 1fr); align-items: center }
.name { padding-inline-end: .75rem; overflow: hidden; font-family: var(--font-heading); text-overflow: ellipsis; white-space: nowrap }
.track { position: relative; height: 2.25rem }

/* The band that marks the suspect's outing in every lane. */
.track::before { content: ""; position: absolute; inset: 0 var(--margin); background: var(--plastic); border-inline: 1px dashed var(--ink) }

.bar { position: absolute; top: .375rem; min-width: 3px; overflow: hidden; border: 1px solid var(--ink); background: var(--amber-wash); font-size: .75rem; line-height: 1.375rem; text-indent: .375rem; text-overflow: ellipsis; white-space: nowrap }
.suspect .bar { background: var(--red-wash) }
.from-before { border-left-style: dotted }
.goes-on { border-right-style: dotted }

figcaption { display: flex; justify-content: space-between; gap: 1rem; margin-inline-start: var(--names); padding: .375rem calc((100% - var(--names)) * .15) 0; border-top: 1px solid var(--ink); font-size: .75rem; color: var(--soft-ink) }
figcaption span:last-child { text-align: end }
figcaption b { display: block; color: var(--ink) }

@media (max-width: 40rem) {
  .timeline { --names: 3.75rem; padding: .5rem }
  .name span { display: none }
  figcaption { padding-inline: 0 }
}
