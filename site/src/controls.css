.controls {
  --primary: var(--player);
  --ring: var(--player);
}

.controls,
fieldset {
  display: grid;
  gap: 0.6rem;
}

fieldset {
  margin: 0;
  padding: 0;
  border: 0;
}

.forecast {
  margin: 0;
  overflow: hidden;
  color: var(--muted-foreground);
  text-align: center;
  text-overflow: ellipsis;
  white-space: nowrap;
}

/* Each dial is one row, with its name above its reading. */
.dial {
  display: grid;
  grid-template-columns: 5.2rem auto 1fr auto;
  align-items: center;
  gap: 0 0.4rem;
  line-height: 1.2;
}

.dial button,
.dial input {
  grid-row: 1 / 3;
}

.label {
  grid-area: 1 / 1;
  font-size: 0.8rem;
  color: var(--muted-foreground);
}

.reading {
  grid-area: 2 / 1;
  white-space: nowrap;
  font-weight: 700;
  font-variant-numeric: tabular-nums;
}

input {
  width: 100%;
}

input[aria-disabled="true"] {
  opacity: 0.5;
  pointer-events: none;
}

.dial button {
  touch-action: manipulation;
}

.primary {
  height: 3rem;
  margin-top: 0.3rem;
  font-size: 1.15rem;
  font-weight: 800;
  letter-spacing: 0.04em;
}

@media (max-height: 32rem) {
  .controls,
  fieldset {
    gap: 0.2rem;
  }

  .forecast {
    display: none;
  }

  .primary {
    height: 2.4rem;
  }
}
