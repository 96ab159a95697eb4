.questions { padding: 0; list-style: none }

.questions > li {
  display: grid;
  grid-template-columns: minmax(0, 1fr) auto;
  padding-block: 0.9rem;
  border-top: 1px solid var(--border);
  break-inside: avoid;

  > :global(form), > .problem { grid-column: 1 / -1 }
  > .problem { margin: 0.35rem 0 0 2.75rem; font-size: 0.9rem }
}

.question-buttons { display: flex; align-items: start; margin-inline-start: 1rem }

@media (max-width: 40rem) {
  .question-buttons { grid-column: 1 / -1; justify-content: end }
}
