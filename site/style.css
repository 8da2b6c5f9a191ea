@import "stet/look";

/* Printer's blue on warm paper, as in a workshop manual. */
@palette { color: #1f4e79; gray: warm }

:root {
  --radius: 4px;
  --font-heading: "Iowan Old Style", "Palatino Linotype", Palatino, Georgia, "Liberation Serif", serif;
  --font-code: ui-monospace, "SF Mono", Menlo, Consolas, "Liberation Mono", monospace;

  /* The drawings are ink on paper, or a blueprint in the dark. */
  --paper: light-dark(#fdfaf1, #14263a);
  --plastic: light-dark(#ece5d1, #1e3852);
  --ink: light-dark(#26221c, #dbe7f3);
  --soft-ink: light-dark(#6b6355, #9fb4c9);
  --faint-ink: light-dark(#a59c88, #5b7690);
  --copper: #dd9a62;
}

.me { display: flex; align-items: center; gap: .5rem; color: inherit; text-decoration: none }

/* Signing in */
.sign-in { width: 100%; max-width: 24rem; margin-inline: auto }
.signed-out { visibility: hidden }
.sign-in-again { width: 26rem; border: 0; background: none; box-shadow: none }
.sign-in-again[open] { display: grid; gap: 1rem }
.sign-in-again > .row { order: -1 }
.sign-in-again::backdrop { background: var(--background) }
fieldset[name=code] { display: contents }
