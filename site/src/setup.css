.setup {
  width: min(40rem, 100vw - 1.5rem);
  max-width: none;
}

.choices {
  display: grid;
  grid-auto-columns: 1fr;
  grid-auto-flow: column;
  gap: 0.5rem;
  margin: 0;
  padding: 0;
  border: 0;
}

.choices label {
  position: relative;
  display: flex;
  flex-direction: column;
  align-items: center;
  gap: 0.15rem;
  margin: 0;
  padding: 0.5rem;
  border-radius: var(--radius);
  background: #ffffff0d;
  text-align: center;
}

/* Each radio button covers its card unseen, and the card shows its state. */
.choices input {
  position: absolute;
  inset: 0;
  width: 100%;
  height: 100%;
  margin: 0;
  opacity: 0;
  cursor: pointer;
}

.choices label:has(:checked) {
  background: #ffffff1c;
  box-shadow: inset 0 0 0 2px var(--ball);
}

.choices label:has(:focus-visible) {
  outline: 2px solid var(--chalk);
  outline-offset: 1px;
}

.places :global(canvas) {
  margin-bottom: 0.25rem;
  border-radius: 6px;
}

/* The two friends share a row, above the three computer players. */
.opponents {
  grid-auto-flow: row;
  grid-template-columns: repeat(6, 1fr);
}

.opponents label {
  grid-column: span 2;
}

.opponents .friend {
  grid-column: span 3;
}

.names {
  display: grid;
  grid-template-columns: 1fr 1fr;
  gap: 0.5rem;
}

.names input {
  width: 100%;
}

footer {
  flex-wrap: wrap;
  align-items: center;
}

footer small {
  margin-right: auto;
}

@media (max-width: 30rem) {
  footer small {
    flex-basis: 100%;
  }
}
