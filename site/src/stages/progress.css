footer { --gap: 0.4rem; justify-content: start; margin: 0; padding-top: 0.75rem; border-top: 1px solid var(--border) }
footer > div { flex: 1 1 10rem; min-width: 0 }
p { margin: 0 }

/* A dozen long names would push the Doubt buttons off a narrow screen. */
@media (max-width: 999px) {
  .brief { max-height: 6.4em; overflow-y: auto }
}
