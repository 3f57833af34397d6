.game {
  display: grid;
  grid-template-columns: minmax(0, 1fr);
  align-content: start;
  align-items: start;
  gap: 1rem 1.25rem;
  width: 100%;
  max-width: 84rem;
  margin-inline: auto;
  padding: 1.25rem clamp(0.75rem, 2vw, 1.5rem) 3rem;
  overflow-wrap: break-word;
}

@media (min-width: 1000px) {
  .game { grid-template-columns: minmax(0, 1fr) 25rem; grid-template-rows: auto auto 1fr }
  .top { grid-column: 1 / -1 }
  .workbench { grid-column: 1; grid-row: 2 / 4 }
}
