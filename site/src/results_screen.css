.findings { --column-width: 20rem; --gap: 2rem; align-items: start }
.ranking { display: grid; gap: 0.75rem; padding: 0; list-style: none }
.rate { color: var(--astray); font-size: 1.35rem; font-variant-numeric: tabular-nums }

.misleading { position: relative; display: grid; gap: 0.6rem }
.misleading:hover { border-color: var(--primary) }
.misleading a { color: inherit; font-weight: 600; text-decoration: none }

/* The question's link covers the whole card. */
.misleading a::after { content: ""; position: absolute; inset: 0 }

.confusion { display: grid; grid-template-columns: 2.75rem minmax(0, 1fr); align-items: baseline }
.confusion .species { display: inline-block }
.detail { margin-top: 0.25rem }
