.machines { display: grid; grid-template-columns: repeat(auto-fill, minmax(min(18rem, 100%), 1fr)); gap: 1rem; padding: 0; list-style: none }
.card { position: relative; margin: 0; padding: 0; overflow: hidden }
.card:hover { border-color: var(--primary) }
.blueprint { display: grid; place-content: center; min-height: 7rem; padding: 0.5rem 1rem; font-size: 1.9rem; text-align: center; text-wrap: balance }
.about { display: grid; gap: 0.4rem; margin: 0; padding: 1rem }
p, h2 { margin: 0 }
h2 a { color: inherit; text-decoration: none }

/* The whole card is the link. */
h2 a::after { content: ""; position: absolute; inset: 0 }
