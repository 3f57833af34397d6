h1 { font-size: clamp(1.8rem, 5vw, 3rem) }
hgroup p { font-size: 1.15rem }
.welcome { display: grid; gap: 1.5rem; align-items: start }
.blueprint { border-radius: var(--radius) }

@media (min-width: 1000px) {
  .welcome { grid-template-columns: 21rem minmax(0, 1fr) }
}
