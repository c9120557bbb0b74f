.turn {
  display: grid;
  gap: 0.5rem;
  box-shadow: inset 0 3px var(--player);
}

header {
  display: flex;
  align-items: baseline;
  justify-content: space-between;
  gap: 0.5rem;
}

h2 {
  margin: 0;
  color: var(--player);
  font-size: 1.15rem;
  font-weight: 800;
  overflow-wrap: anywhere;
}

p {
  margin: 0;
}

.tries {
  color: var(--muted-foreground);
  white-space: nowrap;
}

.brief {
  display: grid;
  grid-template-columns: 1fr auto;
  align-items: center;
}

.target {
  display: flex;
  flex-wrap: wrap;
  gap: 0.35rem;
  margin: 0;
  padding: 0;
  list-style: none;
}

.target li {
  display: flex;
  align-items: center;
  gap: 0.4rem;
  margin: 0;
  padding: 0.2rem 0.7rem 0.2rem 0.2rem;
  border-radius: 1rem;
  background: #ffffff14;
  font-weight: 700;
  counter-increment: step;
}

.target li::before {
  content: counter(step);
  width: 1.4rem;
  border-radius: 50%;
  background: var(--chalk);
  color: var(--ink);
  line-height: 1.4rem;
  text-align: center;
}

.target .done::before {
  content: "✓";
  background: var(--good);
}

.hint {
  color: var(--good);
}

progress {
  width: 100%;
}
