.scores { --gap: 0.5rem }

/* The names give way, so that the points fit on a phone. */
.scores :global(.wrap) { min-width: 0 }
