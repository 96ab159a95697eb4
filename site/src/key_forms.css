form { max-width: none; gap: 0.6rem }
footer { margin: 0; padding: 0; border: 0 }

.lead-inputs {
  display: grid;
  grid-template-columns: 2.25rem 1fr 16rem;
  gap: 0.5rem;
  align-items: baseline;

  b { color: var(--primary-text); font-family: var(--serif); font-size: 1.08rem }
  textarea, input { width: 100% }
  textarea { min-height: 0 }
}

@media (max-width: 40rem) {
  .lead-inputs { grid-template-columns: 2.25rem 1fr }
  .lead-inputs > :last-child { grid-column: 2 }
}

.key-text { width: 56rem }
.key-text textarea { width: 100%; min-height: 18rem; max-height: 55dvh }
