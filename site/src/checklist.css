.checklist { display: grid; gap: 1rem; padding: 0; list-style: none }
.checklist li { display: flex; gap: 0.75rem }
.checklist li > :global(svg) { flex: none; width: 1.4rem; height: 1.4rem }
.checklist a { font-weight: 600 }
