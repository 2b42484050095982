/* Tractor-feed paper, with holes down each side and a torn foot. It stays pale in dark mode. */
.printout {
  --holes: radial-gradient(circle, var(--background) 3.5px, transparent 4.5px);
  --foreground: #2b2a26;
  padding: 0.9rem 1.1rem 1.4rem;
  color: #2b2a26;
  font-family: var(--font-printer);
  background:
    var(--holes) 3px 4px / 16px 22px repeat-y,
    var(--holes) right 3px top 4px / 16px 22px repeat-y,
    var(--paper);
  mask: conic-gradient(from -45deg at bottom, #0000, #000 1deg 89deg, #0000 90deg) 50% / 14px 100% repeat-x;
}

h2 {
  color: inherit;
  font: inherit;
  font-weight: 700;
  letter-spacing: 0.25em;
  text-align: center;
}

/* Seven columns of figures have to fit a phone. */
.printout :global(.data-table tr > :first-child) { width: 4.5rem; padding-left: 0; font-size: 0.75rem }
.printout :global(.data-table thead th) { font-size: 0.68rem }

.printout :global(thead th) {
  color: #5d594d;
  border-bottom: 1px dashed #8d8776;
}

.printout :global(tbody tr:nth-child(odd)) { background: #b9d8ae47 }

/* A tick stands a little above its cell, to keep clear of the figure. */
.printout :global(.data-table td) { overflow: visible }

/* The table's own hover would spill over the holes. */
.printout :global(.data-table tbody tr) { --row-background: transparent; box-shadow: none }

.entry {
  position: relative;
  display: grid;
  place-items: center;
  height: 2.4rem;
  border-radius: 6px;
  font-size: 1.1rem;
}

.entry > * { grid-area: 1 / 1 }
.entry b { line-height: 1; z-index: 0 }

/* The player's figures differ in shape as well as in color: they're light, slanted and underlined. */
.mine, .recovered { color: #2456b8; font: italic 1rem var(--font-sans) }
.mine b { font-weight: 400; border-bottom: 1.5px solid }
.mine:is(:has(b), :focus-within) .stain { opacity: 0.14 }

.mine:not(:has(b, .stain))::before {
  content: "";
  grid-area: 1 / 1;
  width: 60%;
  height: 1rem;
  border-bottom: 1.5px dotted #5d594d;
}

.control, .control:is(:hover, :focus) {
  position: absolute;
  inset: 0;
  width: 100%;
  min-width: 0;
  height: 100%;
  min-height: 0;
  padding: 0;
  border: 0;
  border-radius: inherit;
  color: #2456b8;
  background: none;
  box-shadow: none;
  font: inherit;
  text-align: center;
  cursor: pointer;
}

/* A dashed outline turns solid while the keys write here. */
.picked { outline: 2px dashed #2b2a26; outline-offset: -2px }
.control:focus { outline: 2px solid #2b2a26; outline-offset: -2px }
.entry:has(b) .control { caret-color: transparent }

.entry.met { color: #17683f }
.entry.broken { color: #b3261e; background: #f9d4cc }
.entry.cited, .entry.faulted { background: #ffe07a; box-shadow: inset 0 0 0 2px var(--spotlight) }
.entry.recovered { animation: wipe 1.4s ease-out }
.entry :global(.verdict) { position: absolute; top: -2px; right: 0; scale: 0.8; transform-origin: top right }

.stain {
  width: 2.4rem;
  max-width: 100%;
  overflow: visible;
  fill: #2d2838;
}

.sheen {
  fill: none;
  stroke: #8f88c9;
  stroke-width: 1.5;
  stroke-linecap: round;
}

.refusal, .clash {
  margin: 0.5rem 0 0;
  color: #b3261e;
  font: 0.85rem/1.35 var(--font-sans);
}

.small-print {
  margin: 0.6rem 0 0;
  color: #5d594d;
  font-size: 0.72rem;
  text-align: center;
}

@keyframes wipe {
  from { color: #2d2838; filter: blur(7px); scale: 1.8 }
}
