.welcome {
  display: grid;
  grid-template-columns: repeat(auto-fit, minmax(min(20rem, 100%), 1fr));
  gap: 2rem 4rem;
  align-items: center;
  align-content: center;
  max-width: 62rem;
  min-height: 100dvh;
  margin-inline: auto;
  padding: 2rem 1.25rem;
}

.emblem { width: 3.5rem; height: 3.5rem; color: var(--primary-text) }
h1 { font-size: 2.25rem }
.pitch { font-size: 1.2rem }
ol { display: grid; gap: 0.5rem; color: var(--muted-foreground) }
