.scores { --gap: 0.5rem }
.inventor { overflow-wrap: anywhere }

/* The names give way, so that the points fit on a phone. */
.scores :global(.wrap) { min-width: 0 }
