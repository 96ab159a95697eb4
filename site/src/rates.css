.rate-bar {
  display: block;
  height: 0.4rem;
  overflow: hidden;
  border-radius: 1rem;
  background: var(--border);

  > span { display: block; height: 100%; background: var(--bar-color, var(--astray)) }
}
