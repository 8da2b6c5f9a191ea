@import "stet/look";

/* Printer's blue on warm paper, as in a workshop manual. */
@palette { color: #1f4e79; gray: warm }

:root {
  --radius: 4px;
  --font-heading: "Iowan Old Style", "Palatino Linotype", Palatino, Georgia, "Liberation Serif", serif;
  --font-code: ui-monospace, "SF Mono", Menlo, Consolas, "Liberation Mono", monospace;

  /* The drawings are ink on paper, or a blueprint in the dark. */
  --paper: light-dark(#fdfaf1, #14263a);
  --plastic: light-dark(#ece5d1, #1e3852);
  --ink: light-dark(#26221c, #dbe7f3);
  --soft-ink: light-dark(#6b6355, #9fb4c9);
  --faint-ink: light-dark(#a59c88, #5b7690);
  --copper: #dd9a62;
  --red: light-dark(#b3261e, #ff8a7a);
  --red-wash: light-dark(#f9d5cd, #5a2630);
  --amber: #eeb200;
  --amber-wash: light-dark(#fdeca6, #4d4417);
}

/* A label or a name may be one word that's wider than a phone. */
body { overflow-wrap: anywhere }

.me { display: flex; align-items: center; gap: .5rem; color: inherit; text-decoration: none }

.with-aside { display: grid; grid-template-columns: minmax(0, 1fr) 19.5rem; gap: 2rem; align-items: start }
.framed { margin: 5px; color: var(--ink); background: var(--paper); border: 1px solid var(--ink); outline: 2px solid var(--ink); outline-offset: 3px }
nav .badge { padding-inline: .4rem; border-radius: 1rem; background: var(--red); color: var(--background) }
.search { flex: 0 1 18rem }
h2 { font-family: var(--font-heading); font-size: 1.25rem }
.hint { margin: 0; font-size: .875rem; color: var(--muted-foreground) }
.alert:has(> p + p) { flex-direction: column; gap: .25rem }
code { padding: 0; background: none; font: 600 .875em var(--font-code); white-space: nowrap }
.grid-link { color: inherit; text-decoration: none }
.grid-link code { color: var(--primary-text) }
.grid-link:hover { text-decoration: underline }

@media (max-width: 62rem) {
  .with-aside { grid-template-columns: minmax(0, 1fr) }
  .leading { order: -1 }
}

/* Lines of history */
.sentence, .remark { margin: 0 }
.sentence b { font-weight: 600 }
.remark { font: italic 1rem/1.35 var(--font-heading); white-space: pre-line }
.happenings { display: grid; margin: 0; padding: 0; list-style: none; font-size: .875rem }
.happenings li { position: relative; margin: 0 0 0 .3rem; padding: 0 0 .625rem 1rem; border-inline-start: 1px solid var(--faint-ink) }
.happenings li:last-child { padding-bottom: 0; border-color: transparent }
.happenings li::before { content: ""; position: absolute; top: .35em; left: -5px; width: 9px; height: 9px; border: 1px solid var(--ink); border-radius: 50%; background: var(--paper) }
.happenings small { color: var(--muted-foreground) }

/* An open doubt's notice */
.notice { display: grid; grid-template-columns: minmax(0, 1fr) auto; align-items: center; gap: .375rem 1rem; padding: .625rem .875rem; border: 1px solid var(--border); border-inline-start: 4px solid var(--red); border-radius: var(--radius); background: var(--card) }
.notice p { margin: 0; max-width: none }
.notice strong { color: var(--red) }
.notice > .button { grid-area: 1 / 2 / span 2 }
.notice > .leads { grid-column: 1 }
.leads { display: flex; flex-wrap: wrap; align-items: center; gap: .375rem; margin: 0; padding: 0; list-style: none }
.leads li { margin: 0 }
.lead { padding: .0625rem .5rem; border-radius: var(--radius); background: var(--amber-wash); font-size: .875rem }
.lead a { color: inherit }
.lead-done { background: var(--muted); color: var(--muted-foreground) }
.lead-wrong { background: var(--red-wash) }

/* The boxes screen */
.shell > main { padding-top: 1.25rem }
.shelf > [role=tablist] { flex: 1 1 24rem; flex-wrap: wrap; row-gap: 0; min-width: 0 }
.shelf [role=tab] { max-width: 100%; height: auto; white-space: normal; text-align: start }
.box-code { display: inline-grid; flex: none; place-items: center; min-width: 1.5em; padding-inline: .25em; border: 1px solid; font: 700 .875em/1.4 var(--font-heading) }
.no-boxes svg { width: 10rem; height: auto }
.no-boxes .row { justify-content: center; margin-top: .75rem }
.bench { display: grid; grid-template-columns: minmax(0, 1fr) 19.5rem; gap: 1.75rem; align-items: start }
.legend { display: flex; flex-wrap: wrap; gap: 0 1.25rem; margin: .75rem 0 0; padding: 0; list-style: none; font-size: .8125rem; color: var(--muted-foreground) }
.legend li { display: flex; align-items: center; gap: .25rem; margin: 0 }
.legend svg { width: 1.75rem; height: 1.75rem }
.parts-list b { min-width: 1.5rem; font-family: var(--font-heading) }
.bench > aside { --gap: 1.5rem }
.slot-panel { --gap: .75rem; padding: .75rem 1rem 1rem; border-top: 3px solid var(--primary-text) }
.slot-panel :is(h2, p) { margin: 0 }
.slot-panel h3 { margin: .25rem 0 0; padding-top: .75rem; border-top: 1px solid var(--border); font-size: 1rem }
.loans { display: grid; gap: .375rem }
.loans h2 { margin: 0 }
.loans li { display: grid; gap: .375rem }

@media (max-width: 62rem) {
  .bench { grid-template-columns: minmax(0, 1fr) }

  /* There's no room beside the plate, so the slot rises from the bottom of the window. */
  .slot-panel { position: fixed; z-index: 20; inset: auto 0 0; max-height: 45dvh; overflow-y: auto; box-shadow: 0 -4px 24px #0004 }
  .bench:has(.slot-panel) { padding-bottom: 45dvh }
}

/* A grid's screen */
h1 code { font-size: .75em; color: var(--primary-text) }
.portrait { flex: none; width: 4rem }
.position h2 { margin: 0 }

@media (max-width: 40rem) {
  .portrait { display: none }
  .search { flex-grow: 1 }
  .notice { grid-template-columns: minmax(0, 1fr) }
  .notice > .button { grid-area: auto }
}

/* A doubt's screen */
.inquiry { row-gap: 1rem }
.steps { flex-wrap: nowrap }
.inquiry > .stack { min-width: 0; grid-template-columns: minmax(0, 1fr) }
.inquiry :is(h2, h3, p) { margin: 0 }
.inquiry h3 { font-size: 1rem }
.inquiry hgroup { margin-top: .75rem }
.inquiry blockquote { display: grid; gap: .375rem; margin: 0; padding: .25rem 0 .25rem 1rem; border-inline-start: 4px solid var(--red); color: inherit }
.inquiry blockquote.cleared { border-color: var(--success) }
.inquiry blockquote .remark { font-size: 1.125rem }
.inquiry > .stack > h2 { margin-top: .75rem }
:is(.short-list, .other-grids) > li { flex-wrap: wrap; align-items: start }
:is(.short-list, .other-grids) > li > div:first-child { flex: 1 1 16rem }
:is(.short-list, .other-grids) > li > .verdict { display: grid; flex: none; justify-items: end; gap: .25rem }
.ring { --gap: .5rem; border-top: 3px solid var(--primary-text) }
.verdict dialog input { width: 100% }
.verdict [role=option] { height: auto; white-space: normal }
.still-wrong { margin: 0; padding: .5rem .75rem; border-radius: var(--radius); background: var(--red-wash); list-style: none; font-size: .875rem }
.clue, .reason { font-size: .875rem }
.clue::before { content: "▸ "; color: var(--red) }
.finding-right[aria-pressed=true] { color: var(--success) }
.finding-wrong[aria-pressed=true] { color: var(--red) }

@media (max-width: 40rem) {
  :is(.short-list, .other-grids) > li > .verdict { flex-basis: 100%; justify-items: start }
}

/* The report comes first, and heads the side column if there's room for one. */
@media (width > 62rem) {
  .inquiry { grid-template-rows: auto 1fr }
  .inquiry > div { grid-area: 1 / 1 / span 2 }
}

/* Signing in */
.sign-in { width: 100%; max-width: 24rem; margin-inline: auto }
.password { max-width: 24rem }
.signed-out { visibility: hidden }
.sign-in-again { width: 26rem; border: 0; background: none; box-shadow: none }
.sign-in-again[open] { display: grid; gap: 1rem }
.sign-in-again > .row { order: -1 }
.sign-in-again::backdrop { background: var(--background) }
fieldset[name=code] { display: contents }
