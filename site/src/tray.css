.drawer {
  display: grid;
  grid-template-columns: repeat(auto-fill, minmax(6.5rem, 1fr));
  gap: 0.75rem;
  padding: 0;
  list-style: none;
}

.drawer:has(.species, .stopped) { grid-template-columns: repeat(auto-fill, minmax(10.5rem, 1fr)) }

.pin-label {
  display: grid;
  align-content: start;
  height: 100%;
  padding: 0.4rem 0.5rem 0.7rem;
  border: 1px solid var(--border);
  border-radius: 3px;
  background: var(--card);
  box-shadow: 0 1px 3px rgb(0 0 0 / 0.1);
  color: inherit;
  text-align: center;
  text-decoration: none;

  b { font-family: var(--serif); font-size: 1.5rem }
  small { color: var(--muted-foreground); font-size: 0.85rem; font-weight: 400 }
}

/* The head of the pin. */
.pin-label::before {
  content: "";
  width: 0.45rem;
  height: 0.45rem;
  margin: 0.15rem auto;
  border-radius: 50%;
  background: var(--muted-foreground);
}

.pin-label:hover, .pin-label.lent { border-color: var(--primary) }
.pin-label.lent::before { background: var(--primary) }
