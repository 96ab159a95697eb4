@import "stet/look";

/* The green of a rose chafer, on the warm grays of a cabinet's paper labels. */
@palette { color: #2f6b3c; gray: warm }

:root {
  --serif: Charter, "Iowan Old Style", Georgia, "Liberation Serif", serif;
  --astray: light-dark(#b4401e, #f59a78);
  --font-heading: var(--serif);
}

/* The links above a trial's screens already draw a line here. */
.sections + .stats > div { border-top: 0 }

.species {
  font-family: var(--serif);
  font-size: 1.08em;
  font-style: italic;
  overflow-wrap: anywhere;
}

/* Text that someone typed, with their line breaks. */
.written { max-width: 44rem; white-space: pre-line; overflow-wrap: anywhere }

@media print {
  .screen-only { display: none !important }
}

.sign-in { width: 100%; max-width: 24rem; margin-inline: auto }
.signed-out { visibility: hidden }
.sign-in-again { width: 26rem; border: 0; background: none; box-shadow: none }
.sign-in-again[open] { display: grid; gap: 1rem }
.sign-in-again > .row { order: -1 }
.sign-in-again::backdrop { background: var(--background) }
fieldset[name=code] { display: contents }
