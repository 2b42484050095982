.crest {
  flex: none;
  width: 1.1em;
  height: 1.2em;
  fill: var(--team);
}

.emblem { fill: white }

.team-label {
  display: flex;
  gap: 0.45em;
  align-items: center;
  font-weight: 600;
}
