.waiting { --gap: 0.4rem; border-top: 4px solid var(--brass) }
h2 { font-size: 1.15rem }
li { align-items: center; gap: 0.5rem }
li > div { min-width: 0 }
li > button { flex: none }
