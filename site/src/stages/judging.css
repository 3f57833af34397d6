.ballot { display: grid; grid-template-columns: minmax(0, 1fr); gap: 0.5rem }
.ballot button { justify-content: space-between; height: auto; padding: 0.7rem; border-width: 2px; text-align: start; white-space: normal }
.ballot button:enabled:hover { border-color: var(--primary) }
.ballot button[aria-pressed=true] { border-color: var(--primary); background: var(--selected) }
.ballot button:disabled { border-style: dashed; color: var(--muted-foreground); opacity: 1 }
.badge { flex: none }
