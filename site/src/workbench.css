.toolbar { flex-wrap: nowrap; margin-bottom: 0.6rem }
.toolbar > button { flex: none }
.blueprint { border-radius: var(--radius) }

@media (min-width: 1000px) {
  .blueprint { display: grid; align-content: center; min-height: 27rem }
}
