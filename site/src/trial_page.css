.sections {
  display: flex;
  gap: clamp(0.9rem, 3vw, 1.75rem);
  overflow-x: auto;
  box-shadow: inset 0 -1px var(--border);

  a {
    padding-block: 0.6rem;
    border-bottom: 2px solid transparent;
    color: var(--muted-foreground);
    font-weight: 500;
    text-decoration: none;
  }

  a:hover { color: var(--foreground) }
  a[aria-current] { border-color: var(--primary); color: var(--foreground) }
}
