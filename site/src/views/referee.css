.referee {
  padding: 0.75rem 0.9rem 0.9rem;
  border: 1px solid var(--border);
  border-radius: var(--radius);
  background: var(--card);
}

.speaking {
  border-color: var(--spotlight);
  box-shadow: inset 0 0 0 2px var(--spotlight);
}

p { margin: 0 0 0.5rem; line-height: 1.4 }
.row { margin-top: 0.7rem }
