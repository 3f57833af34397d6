footer { --gap: 0.4rem; padding-top: 0.75rem; border-top: 1px solid var(--border) }
