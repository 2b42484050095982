ul {
  display: grid;
  gap: 0.4rem;
  margin: 0;
  padding: 0;
  list-style: none;
}

li {
  display: flex;
  gap: 0.6rem;
  align-items: center;
  margin: 0;
  padding: 0.5rem 0.75rem;
  border: 1px solid var(--border);
  border-radius: 14px 14px 14px 3px;
  background: var(--card);
  line-height: 1.35;
}

li > :global(svg) {
  flex: none;
  color: var(--muted-foreground);
}

/* This leaves room for a tick, so that the words don't move when one appears. */
q { flex: 0 1 calc(100% - 3.2rem) }
li.broken { border-color: var(--destructive) }

li.cited {
  border-color: var(--spotlight);
  background: color-mix(in srgb, var(--spotlight) 25%, var(--card));
  box-shadow: inset 0 0 0 1px var(--spotlight);
}
