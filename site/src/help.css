.help {
  width: min(44rem, 100vw - 1.5rem);
  max-width: none;
}

h2 {
  outline: none;
}

.columns {
  --column-width: 12rem;

  margin-block: 1rem;
}

ul {
  display: grid;
  gap: 0.6rem;
  margin: 0;
  padding: 0;
  list-style: none;
}

b {
  color: var(--ball);
}
