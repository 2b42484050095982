.editor {
  display: grid;
  gap: 0.45rem;
  padding: 0.75rem 0.9rem 0.6rem;
  border: 1px solid var(--border);
  border-radius: var(--radius);
  background: var(--card);
}

h2 { margin: 0 }

.outcomes, .goals {
  display: grid;
  gap: 0.35rem;
  align-items: center;
}

.outcomes { grid-template-columns: repeat(3, minmax(0, 1fr)) }
.goals { grid-template-columns: 5.4rem repeat(6, minmax(0, 1fr)) }

.mark {
  min-width: 0;
  height: 2.4rem;
  padding: 0;
  background: color-mix(in srgb, var(--foreground) 11%, var(--card));
  font-weight: 600;
}

.mark:hover { filter: brightness(0.94) }
.goals .mark { font-size: 1.05rem }
.ruling-out .mark { border: 1px dashed var(--destructive) }

.unlikely {
  color: var(--muted-foreground);
  background: color-mix(in srgb, var(--foreground) 3%, var(--card));
  font-weight: 400;
  box-shadow: none;
}

/* Once a row has its choice, the rest needn't each be struck through. */
div:not(:has([aria-pressed="true"])) > .crossed {
  background:
    linear-gradient(to top left, #0000 calc(50% - 1px), var(--destructive) 0 calc(50% + 1px), #0000 0),
    color-mix(in srgb, var(--foreground) 3%, var(--card));
}

.implied {
  border-color: var(--primary);
  color: var(--primary-text);
  box-shadow: inset 0 0 0 1px var(--primary);
}

.mark[aria-pressed="true"] {
  color: var(--primary-foreground);
  background: var(--primary);
}

footer {
  display: flex;
  gap: 0.3rem;
  margin-top: 0.15rem;
}

footer [aria-pressed="true"] { color: white; background: #b3261e }
.end { margin-inline-start: auto }

.reminder { display: none; grid-column: 1 / -1; color: var(--muted-foreground) }

@media (width < 48rem) {
  .reminder { display: block }
}
