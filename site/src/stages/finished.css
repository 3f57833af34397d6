.champion { display: grid; gap: 0.2rem; padding: 1.25rem; border-radius: var(--radius); background: var(--warning-soft); text-align: center }
.trophy { font-size: 3rem; line-height: 1.2 }
strong { font: 700 1.6rem var(--font-heading) }
