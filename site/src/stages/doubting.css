.doubt { padding-inline: 0.7rem; border: 0; border-radius: 2rem; background: var(--brass); color: var(--paper-ink); box-shadow: 0 3px 0 #0005; font-weight: 700; white-space: nowrap }

/* Beside a downward link there may only be room for one word on a line. */
@media (max-width: 1279px) {
  :global(.down) .doubt { width: min-content; min-width: 3.6rem; height: auto; padding: 0.4rem 0.2rem; border-radius: 1rem; font-size: 0.75rem; line-height: 1.3; white-space: normal }
}

.doubt:hover { background: #ffd476 }
.doubt:focus-visible { outline: 3px solid #fff }
.doubt[aria-pressed=true] { background: #c23a17; color: #fff; box-shadow: 0 0 0 2px #fff }

/* On a narrow screen this would push the buttons down, and they show the choice too. */
@media (max-width: 999px) {
  .chosen { display: none }
}
