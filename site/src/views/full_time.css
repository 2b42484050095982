.full-time {
  padding: 1rem 1.1rem 1.1rem;
  border: 2px solid var(--spotlight);
  border-radius: var(--radius);
  outline: none;
  background: color-mix(in srgb, var(--spotlight) 16%, var(--card));
}

.full-time p { margin: 0 0 0.8rem }

.full-time .winner {
  margin-bottom: 0.3rem;
  font-family: var(--font-heading);
  font-size: 1.5rem;
  font-weight: 800;
  line-height: 1.2;
}

.working { width: 38rem }
.working h2 { margin: 0 }
ol { margin: 0; padding-left: 2rem }
li { margin: 0 0 0.8rem }
li::marker { color: var(--muted-foreground) }
h3 { margin: 0; color: var(--primary-text); font-size: 1em }
li :global(p) { display: inline }
li :global(p)::after { content: " " }
