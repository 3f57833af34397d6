.leap { display: grid; gap: 0.2rem; padding: 0.75rem; border-radius: var(--radius) }
.leap em { margin-left: 0.95rem; padding: 0.2rem 0 0.2rem 1.55rem; border-left: 2px dashed; color: var(--brass) }
.idea { display: flex; align-items: center; gap: 0.6rem; min-width: 0 }
.emoji { flex: none; width: 2rem; font-size: 1.6rem; line-height: 1.2; text-align: center }
.words { font-weight: 600; line-height: 1.3 }
