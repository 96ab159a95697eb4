.new-beetle {
  display: grid;
  grid-template-columns: 11rem minmax(0, 24rem) auto;
  gap: 0.75rem;
  align-items: start;
  max-width: none;

  /* This lines the button up with the fields, below their labels. */
  > button { justify-self: start; margin-top: 1.65rem }
  > :global(p) { grid-column: 1 / -1; margin: 0 }
}

@media (max-width: 40rem) {
  .new-beetle { grid-template-columns: minmax(0, 1fr) }
  .new-beetle > button { margin-top: 0 }
}
