.standings {
  padding: 0.75rem 0.9rem 0.6rem;
  border: 1px solid var(--border);
  border-radius: var(--radius);
  background: var(--card);
}

h2 { margin-bottom: 0.1rem }

.standings :global(td:last-child) { font-weight: 800 }
.standings :global(tbody tr:nth-child(even)) { background: var(--muted) }

.figure {
  display: block;
  line-height: 2rem;
  font-variant-numeric: tabular-nums;
}

.figure:not(.zero) { animation: flash 0.9s }
.zero { color: var(--muted-foreground); font-weight: 400 }

.balance {
  margin: 0.4rem 0 0;
  color: var(--muted-foreground);
  font-size: 0.8rem;
  text-align: center;
}

@keyframes flash {
  from { background: #f5b30180 }
}
