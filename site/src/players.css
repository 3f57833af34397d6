.invitation { display: grid; justify-items: center; gap: 0.4rem; padding: 1rem; border: 2px dashed var(--border); border-radius: var(--radius); background: var(--muted) }
strong { font: 700 1.6rem var(--font-heading); letter-spacing: 0.06em; user-select: all }
.players li { align-items: center }
.invitation .row { justify-content: center }
