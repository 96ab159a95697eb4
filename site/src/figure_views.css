.gallery {
  display: grid;
  grid-template-columns: repeat(auto-fill, minmax(min(11rem, 100%), 1fr));
  gap: 1rem;
}
figure { margin: 0; break-inside: avoid }
figure > button { display: block; width: 100%; height: auto; padding: 0; cursor: zoom-in }

/* A line drawing needs its white paper, even in dark mode. */
img { background: white; object-fit: contain }
figure > button img {
  width: 100%;
  aspect-ratio: 4 / 3;
  border: 1px solid var(--border);
  border-radius: var(--radius);
}
figcaption {
  display: flex;
  justify-content: space-between;
  align-items: center;
  gap: 0.5rem;
  margin-top: 0.25rem;
}

.enlarged { width: 60rem }
.frame { height: 65dvh; margin-top: 1rem }

.new-figure {
  display: grid;
  grid-template-columns: 8rem 1fr 1fr auto;
  gap: 0.75rem;
  align-items: end;
  max-width: none;
}
.new-figure > button { align-self: end }
.new-figure > :global(p) { grid-column: 1 / -1; margin: 0 }

@media (max-width: 50rem) {
  .new-figure { grid-template-columns: minmax(0, 1fr) }
}
