h1 { flex: 1 1 12rem; min-width: 0 }
.stages { display: flex; margin: 0; padding: 3px; border-radius: 2rem; background: var(--secondary); list-style: none }
.stages li { margin: 0; padding: 0.2rem 0.8rem; border-radius: 2rem; color: var(--muted-foreground); font-size: 0.9rem }
.stages li[aria-current] { background: var(--primary); color: var(--primary-foreground); font-weight: 600 }

@media (max-width: 639px) {
  header > .row { order: 1; width: 100%; justify-content: space-between }
}
