.verdict {
  display: grid;
  flex: none;
  place-items: center;
  width: 0.95rem;
  height: 0.95rem;
  border-radius: 50%;
  color: white;
}

.verdict :global(svg) { width: 0.7rem; height: 0.7rem; stroke-width: 4 }
.met { background: #1c8a52 }
.broken { background: #cf2e24 }
