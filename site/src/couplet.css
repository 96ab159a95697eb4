.couplet { display: grid; gap: 0.35rem; font-family: var(--serif); font-size: 1.08rem }
.lead { display: flex; flex-wrap: wrap; align-items: last baseline; padding-inline-start: 2.75rem }

.label {
  align-self: start;
  width: 2.75rem;
  margin-inline-start: -2.75rem;
  color: var(--primary-text);
  font-weight: 700;
}

.species { font-size: inherit }
.wording { max-width: 100%; overflow-wrap: anywhere }
.target { display: flex; flex: 1 1 auto; align-items: baseline; text-align: end }
.cited { flex-basis: 100% }

/* The row of dots that carries the eye from a lead to where it goes. */
.target::before {
  content: "";
  flex: 1 0 1.5rem;
  margin-inline: 0.4rem;
  border-bottom: 2px dotted color-mix(in srgb, var(--muted-foreground) 50%, transparent);
}
