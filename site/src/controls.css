.controls {
  --primary: var(--player);
  --ring: var(--player);
}

.controls,
fieldset {
  display: grid;
  gap: 0.6rem;
}

fieldset {
  margin: 0;
  padding: 0;
  border: 0;
}

.dial {
  display: grid;
  grid-template-columns: auto 1fr auto;
  align-items: center;
  gap: 0.1rem 0.6rem;
}

.label,
.reading {
  grid-area: 1 / 1 / 2 / 4;
}

.label {
  color: var(--muted-foreground);
}

.reading {
  justify-self: end;
  font-weight: 700;
  font-variant-numeric: tabular-nums;
}

input {
  width: 100%;
}

.dial button {
  touch-action: manipulation;
}

.primary {
  height: 3rem;
  margin-top: 0.3rem;
  font-size: 1.15rem;
  font-weight: 800;
  letter-spacing: 0.04em;
}
