.attempts { display: grid; gap: 0.75rem; padding: 0; list-style: none }
.attempts > li { display: grid; gap: 0.5rem }
.verdict { flex: 1 1 14rem }
.astray { color: var(--astray) }
details { margin: 0; padding: 0; border: 0 }
summary { padding: 0; font-weight: 400 }
.steps { display: flex; flex-wrap: wrap; gap: 0.35rem; align-items: center }

.step {
  padding: 0.1rem 0.5rem;
  border: 1px solid var(--primary);
  border-radius: 1rem;
  color: var(--primary-text);
  font-family: var(--serif);
  font-weight: 700;
}

.step-wrong { border-color: var(--astray); background: var(--astray); color: var(--card) }
.step-lost {
  border: 1px dashed var(--muted-foreground);
  color: var(--muted-foreground);
  font-weight: 400;
}
