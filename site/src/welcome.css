.welcome { display: grid; grid-template-columns: repeat(auto-fit, minmax(min(20rem, 100%), 1fr)); gap: 2.5rem; align-items: center; min-height: 85dvh }
h1 { font-size: 2.5rem }

figcaption { padding: .5rem .75rem; border-top: 1px solid var(--ink); font: italic 1rem var(--font-heading); color: inherit }
svg { display: block; width: 100%; height: auto }
path { fill: none; stroke: var(--ink); stroke-width: .8 }
text { fill: var(--ink); font: 16px var(--font-heading) }
.dot { fill: var(--ink) }
.balloon { fill: var(--paper); stroke: var(--ink); stroke-width: 1.2 }
.rim { fill: var(--copper); stroke: var(--ink); stroke-width: 2 }
.hole { fill: var(--paper); stroke: var(--ink); stroke-width: .5 }
.hole.filled { fill: var(--primary-text) }

@media (max-width: 40rem) {
  .welcome { gap: 1rem; align-content: start }
  figure { display: none }
}
