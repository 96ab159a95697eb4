.bench { max-width: 54rem }
.bench h1 { margin-top: 0.5rem }
.bench form { max-width: none }
[tabindex="-1"] { outline: none }

.choices {
  display: grid;
  grid-template-columns: repeat(auto-fit, minmax(min(18rem, 100%), 1fr));
  gap: 1rem;
}

/* The two leads share their rows, so that their figures line up. */
.lead { display: grid; grid-row: span 2; grid-template-rows: subgrid }
.choices:not(:has(:global(figure))) .lead { grid-row: auto }
.lead :global(.gallery) { grid-template-columns: repeat(auto-fit, minmax(9rem, 1fr)) }

.choice {
  display: grid;
  align-content: start;
  justify-content: start;
  gap: 0.4rem;
  height: auto;
  min-height: clamp(6rem, 20vw, 10rem);
  padding: 1.25rem;
  border: 2px solid var(--border);
  border-radius: var(--radius);
  background: var(--card);
  font-family: var(--serif);
  font-size: 1.35rem;
  text-align: start;
  white-space: normal;
  overflow-wrap: anywhere;

  b { color: var(--primary-text); font-size: 1.05rem }
}

@media (hover: hover) {
  .choice:hover { border-color: var(--primary) }
}

.path-end .species { font-size: 1.9rem }
.path-end .reason { font-family: var(--serif); font-size: 1.35rem }
