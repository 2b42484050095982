.pad {
  display: grid;
  gap: 0.35rem;
  margin-top: 0.6rem;
  padding: 0.3rem 0.5rem 0.5rem;
  border: 1px solid #d9d2b8;
  border-radius: 8px;
  background: #fffdf6;
  font: 0.85rem/1.35 var(--font-sans);
  outline: none;
}

header { display: flex; gap: 0.2rem; align-items: center }
h3 { margin: 0 auto 0 0; font: inherit; font-weight: 700 }
p { margin: 0 }
.fixed { color: #5d594d }

/* The words change as a press begins. They keep the longer ones' room, so that it doesn't miss. */
.prompt { display: grid }
.prompt span, .prompt::after { grid-area: 1 / 1 }
.prompt::after { content: attr(data-longer); visibility: hidden }

.numbers {
  display: grid;
  grid-template-columns: repeat(auto-fit, minmax(1.9rem, 1fr));
  gap: 0.2rem;
}

.numbers button {
  min-width: 0;
  height: 2.1rem;
  min-height: 0;
  padding: 0;
  background: #ece7d3;
  font-weight: 600;
}

.numbers button[aria-pressed="true"] { color: white; background: #2456b8 }
