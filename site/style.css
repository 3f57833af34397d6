@import "stet/look";

/* Tomato soup. */
@palette { color: #cf4420; gray: warm }

:root {
  --radius: 0.7rem;
  --font-size: 15px;
  --font-heading: Rockwell, "Roboto Slab", "DejaVu Serif", Georgia, serif;

  /* The machine is drawn on a blueprint, which looks the same in light and dark. */
  --blueprint: #17456f;
  --chalk: #dcecfb;
  --brass: #f2b948;
  --tomato: #ff7a55;
  --paper: #fff8e8;
  --paper-ink: #35291b;
}

.blueprint {
  color: var(--chalk);
  background:
    linear-gradient(#ffffff10 1px, transparent 1px) 0 0 / 20px 20px,
    linear-gradient(90deg, #ffffff10 1px, transparent 1px) 0 0 / 20px 20px,
    var(--blueprint);
  print-color-adjust: exact;
}

/* The bar lines up with a game, which is wider than the look's other screens. */
.shell:has(.game) > header { padding-inline: max(clamp(0.75rem, 2vw, 1.5rem), 50% - 40.5rem) }
.brand { font-family: var(--font-heading); font-size: clamp(0.8rem, 3.4vw, 1rem); line-height: 1.1 }
.brand img { width: 2rem; height: 2rem }
.account-link { display: flex; align-items: center; gap: 0.5rem; color: inherit; text-decoration: none }
.account-link bdi { display: block; max-width: 25vw; overflow: hidden; text-overflow: ellipsis; white-space: nowrap }

/* What people type may be one long word. A dialog's question can have a name in it. */
bdi, dialog h2 { overflow-wrap: anywhere }

/* A browser won't break a letter that has a hundred marks, or a run of wide spaces. */
:has(> bdi), dialog h2 { min-width: 0; overflow-x: clip }

form.card { max-width: none }

.sign-in { width: 100%; max-width: 24rem; margin-inline: auto }
.signed-out { visibility: hidden }
.sign-in-again { width: 26rem; border: 0; background: none; box-shadow: none }
.sign-in-again[open] { display: grid; gap: 1rem }
.sign-in-again > .row { order: -1 }
.sign-in-again::backdrop { background: var(--background) }
fieldset[name=code] { display: contents }
