.contraption {
  --porthole: 5.5rem;
  --headroom: 3rem; /* above each row, for the controls on its sideways links */
  --drop-width: 4.5rem;
  display: grid;
  grid-template-columns: repeat(var(--columns), minmax(0, 1fr));
  row-gap: var(--headroom);
  margin: 0;
  padding: var(--headroom) 0.5rem 2rem;
  list-style: none;
}

li { position: relative; display: flex; flex-direction: column; align-items: center; margin: 0; scroll-margin-block: 6rem 2rem }

.porthole {
  position: relative;
  z-index: 1;
  display: grid;
  place-items: center;
  flex: none;
  width: var(--porthole);
  height: var(--porthole);
  border: 5px solid var(--brass);
  border-radius: 50%;
  background: radial-gradient(circle at 35% 30%, #fff, #cfe4f7);
  box-shadow: 0 3px 0 #0004;
}
.porthole.fixed { border-color: var(--tomato) }
.prop { font-size: calc(var(--porthole) * 0.5); line-height: 1 }

.step-number {
  position: absolute;
  top: -0.5rem;
  left: -0.5rem;
  width: 1.5rem;
  border-radius: 50%;
  background: var(--paper);
  color: var(--paper-ink);
  font: 700 0.75rem / 1.5rem var(--font-heading);
  text-align: center;
}

.tag {
  z-index: 1;
  max-width: min(100% - 1rem, 15rem);
  margin-top: 1.3rem;
  padding: 0.5rem 0.7rem;
  border-radius: 0.3rem;
  background: var(--paper);
  color: var(--paper-ink);
  box-shadow: 0 3px 0 #0004;
  text-align: center;
  overflow-x: clip;
}
.tag p { margin: 0; font-weight: 600; line-height: 1.3 }
.tag small { color: #75603f }

.linkage { display: flex; align-items: center; justify-content: center }

/* A sideways link stands on a girder that runs from under one porthole to under the next. */
.right, .left {
  position: absolute;
  top: 0;
  width: 100%;
  height: calc(var(--porthole) + 4px);
  align-items: end;
  border-bottom: 6px double var(--chalk);
}
.right { left: 50% }
.left { right: 50% }
.right .gadget, .left .gadget { width: min(100% - var(--porthole) - 0.5rem, 9rem); aspect-ratio: 120 / 64 }
.left .gadget { scale: -1 1 }

/* A downward link hangs on a pipe, which stretches to the porthole in the next row. */
.down { position: relative; flex: 1; flex-direction: column; width: 100%; margin-bottom: calc(-1 * var(--headroom)) }
.down::before, .down::after { content: ""; flex: 1 0 0.6rem; border-left: 6px double var(--chalk) }
.down::after { flex-basis: 2.6rem }
.down .gadget { width: var(--drop-width); aspect-ratio: 64 / 76 }

.direction {
  position: absolute;
  bottom: -1.3rem;
  z-index: 1;
  display: grid;
  place-items: center;
  width: 1.6rem;
  height: 1.6rem;
  border-radius: 50%;
  background: var(--chalk);
  color: var(--blueprint);
  font-size: 1.1rem;
}
.direction :global(svg) { stroke-width: 3 }
.down .direction { bottom: 0.5rem }

.control { position: absolute; z-index: 2 }
.right .control, .left .control { bottom: calc(100% + 0.4rem) }

/* On the inner side of a downward link, a button would seem to belong to the gap below. */
.down .control { --clear: calc(50% + var(--drop-width) / 2 + 0.15rem); inset: 0 -0.35rem 2rem var(--clear); display: flex; align-items: center }
.first-column .down .control { right: var(--clear); left: -0.35rem; justify-content: end }

.missing {
  width: 3.6rem;
  margin-block: 0.4rem;
  border: 3px dashed var(--brass);
  border-radius: 50%;
  color: var(--brass);
  font: 700 2rem / calc(3.6rem - 6px) var(--font-heading);
  text-align: center;
}

.unreached { opacity: 0.25 }
.firing .porthole { box-shadow: 0 0 2.5rem 0.5rem var(--brass) }
.firing .tag { background: #ffe29b }

@media (prefers-reduced-motion: no-preference) {
  li { transition: opacity 0.4s }
  .firing .prop { animation: jolt 0.3s ease-in-out infinite alternate }
  .porthole { animation: arrive 0.5s cubic-bezier(0.3, 1.6, 0.6, 1) }
}
@keyframes jolt { from { rotate: -12deg } to { rotate: 12deg; scale: 1.35 } }
@keyframes arrive { from { scale: 0.3 } }

@media (max-width: 639px) {
  .contraption { --porthole: 4.2rem; --drop-width: 3.6rem; font-size: 0.85rem }
}
