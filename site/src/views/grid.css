header {
  display: flex;
  align-items: baseline;
  justify-content: space-between;
}

header button { font-size: 0.8rem }

h2 small {
  margin-left: 0.4rem;
  font-weight: 400;
  letter-spacing: 0;
  text-transform: none;
}

.results {
  --cell-height: 3.4rem;
  --score-size: 1.35rem;
  width: 100%;
  padding: 0.3rem 0.4rem 0.4rem;
  border-collapse: separate;
  border-spacing: 4px;
  border-radius: var(--radius);
  color: white;
  background: var(--night);
  table-layout: fixed;
}

.teams-3 { --cell-height: 4.2rem; --score-size: 1.6rem }
.teams-5 { --cell-height: 3rem; --score-size: 1.15rem }
.teams-6 { --cell-height: 2.7rem; --score-size: 0.95rem }

tr, th, td {
  height: auto;
  padding: 0;
  border: 0;
  color: inherit;
  background: none;
}

thead td { width: 5.2rem }
thead th { font-size: 1rem; text-align: center }
thead th :global(svg) { display: block; margin: 0 auto }
thead th span { display: block; font-size: 0.68rem }
tbody th { font-size: 0.85rem }

.diagonal {
  border-radius: 7px;
  background: repeating-linear-gradient(135deg, #ffffff14 0 2px, #0000 2px 8px);
}

.cell {
  display: grid;
  gap: 0;
  place-content: center;
  justify-items: center;
  width: 100%;
  height: var(--cell-height);
  padding: 0;
  border-radius: 7px;
  color: white;
  background: var(--result, #25405e);
  line-height: 1.15;
  white-space: nowrap;
  transition: background 0.2s;
  container-type: inline-size;
}

.cell:hover { filter: brightness(1.15) }
.win { --result: #19744a }
.draw { --result: #5b6676 }
.loss { --result: #9c3d38 }

.cell[aria-pressed="true"] { outline: 3px solid white; outline-offset: -1px }
.twin { outline: 2px dashed #ffffffb0; outline-offset: -1px }
.cell.hinted { outline: 3px solid var(--spotlight); outline-offset: -1px }

.outcome {
  font-size: 0.6rem;
  font-weight: 600;
  text-transform: uppercase;
}

/* "NO DRAW" is wider than the narrowest cells. */
@container (width < 3.25rem) {
  .outcome { text-transform: none }
}

.score {
  color: #ffffffc0;
  font-size: var(--score-size);
}

.score :global(span) { margin-inline: 0.08em; color: white; font-weight: 700 }
.score :global(.unsure) { color: #ffffffc0; font-size: min(0.8em, 21cqi); font-weight: 400 }

/* A score with a long list wraps on either side of its dash, which needs little height by itself. */
.score:has(:global(.long)) {
  padding-inline: 3cqi;
  line-height: 0.45;
  text-align: center;
  white-space: normal;

  :global(span) {
    display: inline-block;
    margin: 0;
    line-height: 1;
    vertical-align: middle;
    white-space: nowrap;
  }

  :global(.unsure) {
    color: white;
    font-size: min(0.8em, 22cqi, 0.27 * var(--cell-height));
    letter-spacing: -0.03em;
  }
}

/* On a phone, the larger grids go by the crests and initials. */
@media (width < 48rem) {
  .results { padding-inline: 0.2rem; border-spacing: 3px }
  :is(.teams-5, .teams-6) thead td { width: 2.2rem }
  :is(.teams-5, .teams-6) thead th span { font-size: 0.6rem }
  :is(.teams-5, .teams-6) tbody :global(.team-name) { width: 1ch; visibility: hidden; white-space: nowrap }
  :is(.teams-5, .teams-6) tbody :global(.team-name)::first-letter { visibility: visible }
}
