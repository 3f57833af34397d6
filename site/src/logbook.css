.card { --gap: 0.6rem }
.verdicts { margin: 0; padding: 0; list-style: none }
li { display: grid; grid-template-columns: minmax(0, 1fr) auto; align-items: center; column-gap: 0.5rem; margin: 0; padding: 0.5rem 0.6rem; border-radius: var(--radius) }
li small { margin-left: 2.6rem }
li .badge { grid-area: 1 / 2 / 3 }
li:not(.winner) { grid-template-columns: minmax(0, 1fr) }
.winner { background: var(--success-soft) }
.winner .badge { font-size: 1.1rem; font-weight: 700 }

.latest > .row { flex-wrap: nowrap }
.latest h2 { min-width: 0 }
.results { --gap: 0.6rem }
.unfold { display: none; flex: none }

@media (max-width: 999px) {
  .foldable { padding-block: 0.6rem }
  .foldable h2 { font-size: 1rem }
  .foldable .unfold { display: inline-flex }
  .foldable:not(.open) .results { display: none }
}
