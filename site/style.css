@import "stet/look";

@palette { color: #1c7a4d }

:root {
  --background: light-dark(#e9ece2, #121a17);
  --card: light-dark(#fff, #1d2824);
  --paper: light-dark(#fffbea, #ece6cf);
  --night: #10243a;
  --spotlight: #f5b301;
  --radius: 10px;
  --font-heading: "Avenir Next", "Trebuchet MS", "Liberation Sans", system-ui, sans-serif;
  --font-printer: ui-monospace, Menlo, Consolas, "DejaVu Sans Mono", monospace;
}

.team-0 { --team: #e0483e }
.team-1 { --team: #e08a00 }
.team-2 { --team: #2f7de1 }
.team-3 { --team: #9a56d6 }
.team-4 { --team: #0f9e9a }
.team-5 { --team: #e0569b }

h2 {
  margin: 0 0 0.5rem;
  color: var(--muted-foreground);
  font-size: 0.8rem;
  font-weight: 700;
  letter-spacing: 0.08em;
  text-transform: uppercase;
}

/* The evidence, the grid and the help stand side by side where there's room. */
.desk {
  display: grid;
  grid-template-columns: minmax(0, 10fr) minmax(0, 12fr) minmax(0, 10fr);
  gap: 1.5rem;
  align-items: start;
  max-width: 84.5rem;
  margin: 0 auto;
  padding: 1.1rem 1.25rem 2rem;

  > div {
    display: grid;
    grid-template-columns: minmax(0, 1fr);
    gap: 1rem;
  }
}

@media (width < 70rem) {
  .desk {
    grid-template-columns: minmax(0, 10fr) minmax(0, 12fr);
    gap: 1rem;
    max-width: 58rem;

    > .progress { grid-column: 1 / -1; grid-template-columns: subgrid; align-items: start }
    .standings:only-child { grid-column: 1 / -1 }
  }
}

@media (width < 48rem) {
  .desk {
    grid-template-columns: minmax(0, 1fr);
    max-width: 32rem;
    padding-inline: 0.6rem;
  }
}

/* Both league tables are small enough to need no frame, and center their figures. */
.desk .data-table {
  border: 0;
  background: none;

  table { width: 100%; table-layout: fixed }
  tr, th, td { border: 0; background: none }
  th, td { height: auto; padding: 0; text-align: center }
  th { padding-block: 0.3rem; font-size: 0.78rem }
  :is(th, td):first-child { width: 6.2rem; padding-left: 0.3rem; text-align: start }
}
