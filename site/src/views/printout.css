/* Tractor-feed paper, with holes down each side and a torn foot. It stays pale in dark mode. */
.printout {
  --holes: radial-gradient(circle, var(--background) 3.5px, transparent 4.5px);
  --foreground: #2b2a26;
  padding: 0.9rem 1.5rem 1.4rem;
  color: #2b2a26;
  font-family: var(--font-printer);
  background:
    var(--holes) 3px 4px / 16px 22px repeat-y,
    var(--holes) right 3px top 4px / 16px 22px repeat-y,
    var(--paper);
  mask: conic-gradient(from -45deg at bottom, #0000, #000 1deg 89deg, #0000 90deg) 50% / 14px 100% repeat-x;
}

h2 {
  color: inherit;
  font: inherit;
  font-weight: 700;
  letter-spacing: 0.25em;
  text-align: center;
}

.printout :global(thead th) {
  color: #5d594d;
  border-bottom: 1px dashed #8d8776;
}

.printout :global(tbody tr:nth-child(odd)) { background: #b9d8ae47 }

.entry {
  position: relative;
  display: grid;
  place-items: center;
  height: 2.3rem;
  border-radius: 6px;
  font-size: 1.2rem;
}

.entry.met { color: #17683f }
.entry.broken { color: #b3261e; background: #f9d4cc }
.entry.cited { background: #ffe07a; box-shadow: inset 0 0 0 2px var(--spotlight) }
.entry.recovered { color: #2456b8; font-style: italic; animation: wipe 1.4s ease-out }
.entry :global(.verdict) { position: absolute; top: 0; right: 0 }

.stain {
  width: 2.4rem;
  max-width: 100%;
  overflow: visible;
  fill: #2d2838;
}

.sheen {
  fill: none;
  stroke: #8f88c9;
  stroke-width: 1.5;
  stroke-linecap: round;
}

.small-print {
  margin: 0.6rem 0 0;
  color: #5d594d;
  font-size: 0.72rem;
  text-align: center;
}

@keyframes wipe {
  from { color: #2d2838; filter: blur(7px); scale: 1.8 }
}
