.trial-cards {
  display: grid;
  grid-template-columns: repeat(auto-fill, minmax(min(19rem, 100%), 1fr));
  gap: 1rem;
  padding: 0;
  list-style: none;
}

.trial-card { position: relative }
.trial-card:hover { border-color: var(--primary) }
.trial-card h3 { font-size: 1.2rem }
.trial-card a { color: inherit; text-decoration: none }

/* The title's link covers the whole card. */
.trial-card a::after { content: ""; position: absolute; inset: 0 }
