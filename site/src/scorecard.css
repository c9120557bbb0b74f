.scorecard {
  flex: 1;
  min-height: 4.2rem;
  overflow-y: auto;
}

ol {
  display: grid;
  gap: 0.55rem;
  margin: 0;
  padding: 0;
  list-style: none;
}

li {
  margin: 0;
}

.primer {
  align-content: space-evenly;
  min-height: 100%;
  color: var(--muted-foreground);
}

.primer li {
  padding-left: 3.6rem;
}

.primer b {
  float: left;
  margin-left: -3.6rem;
  color: var(--ball);
}

.rounds li {
  display: flex;
  align-items: center;
  padding-left: 0.6rem;
  border-left: 3px solid var(--player);
  line-height: 1.25;
}

.rounds div {
  display: grid;
  flex: 1;
}

small {
  color: var(--good);
}

.failed {
  color: var(--bad);
}
