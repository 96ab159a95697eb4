/* Only the list scrolls, so that the buttons stay in sight. */
.start { width: 40rem }
.start[open] { display: flex; flex-direction: column }
.species-list { min-height: 6rem }
.total { font-weight: 600 }
form { max-width: none }

/* A card takes two short lines, so that a long list can be skimmed on a phone. */
@media (max-width: 40rem) {
  .species-list :global(tbody tr) {
    display: flex;
    flex-flow: row wrap;
    justify-content: space-between;
    gap: 0 0.5rem;
    padding-block: 0.3rem;
  }

  .species-list :global(td) { display: block; flex: 0 1 auto; width: auto; padding: 0 }
  .species-list :global(td:first-child) { flex-basis: 100%; margin: 0; font-weight: normal }
  .species-list :global(td::before) { display: none }
}
