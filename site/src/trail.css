.trail { padding: 0; list-style: none }

.trail li {
  display: grid;
  grid-template-columns: 2.5rem minmax(0, 1fr) auto;
  gap: 0.5rem;
  align-items: baseline;
  padding-block: 0.35rem;
}

.trail li + li { border-top: 1px solid var(--border) }
b, .wording { font-family: var(--serif); font-size: 1.05rem; overflow-wrap: anywhere }
b { color: var(--primary-text) }
.badge { font-family: var(--font-sans) }
