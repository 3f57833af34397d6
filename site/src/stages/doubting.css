.doubt { padding-inline: 0.7rem; border: 0; border-radius: 2rem; background: var(--brass); color: var(--paper-ink); box-shadow: 0 3px 0 #0005; font-weight: 700; white-space: nowrap }
.doubt:hover { background: #ffd476 }
.doubt:focus-visible { outline: 3px solid #fff }
.doubt[aria-pressed=true] { background: #c23a17; color: #fff; box-shadow: 0 0 0 2px #fff }
