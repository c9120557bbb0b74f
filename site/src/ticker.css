.ticker {
  grid-area: ticker;
  display: flex;
  flex-wrap: wrap;
  gap: 0.2rem 0.6rem;
  place-content: center;
  align-items: center;
  min-height: var(--ticker-height);
  padding: 0.4rem 0.8rem;
  border-radius: 0 0 var(--rounding) var(--rounding);
  background: var(--panel);
  text-align: center;
}

p {
  margin: 0;
}

.route {
  width: 100%;
  display: flex;
  flex-wrap: wrap;
  justify-content: center;
  gap: 0.25rem 1.3rem;
  margin: 0;
  padding: 0;
  list-style: none;
}

/* A long route is set smaller, so that the strip seldom has to grow. */
.route:has(:nth-child(7)) {
  font-size: 0.75rem;
}

li {
  position: relative;
  margin: 0;
  padding: 0.1rem 0.6rem;
  border-radius: 1rem;
  background: var(--chalk);
  color: var(--ink);
  font-weight: 700;
}

li + li::before {
  content: "→" / "";
  position: absolute;
  left: -1.3rem;
  width: 1.3rem;
  color: var(--muted-foreground);
}

.right {
  background: var(--good);
}

.wrong {
  background: #ffffff14;
  color: var(--bad);
  text-decoration: line-through;
}

.ending {
  background: #ffffff14;
  color: var(--muted-foreground);
}

.basket {
  background: var(--ball);
  color: var(--ink);
}
