footer { --gap: 0.4rem; margin: 0; padding-top: 0.75rem; border-top: 1px solid var(--border) }
