@import "stet/look";

@palette { color: #7a5bd0 }

:root {
  --font-sans: "Avenir Next", "Trebuchet MS", "Liberation Sans", sans-serif;
  --font-heading: var(--font-sans);
  --radius: 10px;
  --ink: #1d1530;
  --chalk: #fff4e0;
  --panel: #231b3d;
  --ball: #ff8a45;
  --good: #7df0a5;
  --bad: #ff8f8f;

  /* These match the jerseys in art/figures.stet. */
  --left: #ffd23f;
  --right: #4fd8ff;
  --player: var(--left);
}

body {
  background: #130e24;
}

/* The picture takes all the height that it can, with the panel beside it. */
main {
  --stage-rounding: 14px;

  display: grid;
  grid-template:
    "stage header" auto
    "stage panel" minmax(0, 1fr)
    / minmax(0, calc((100dvh - 2rem) * 1000 / 720)) 21rem;
  gap: 0.6rem 1rem;
  place-content: center;
  height: 100dvh;
  padding: 1rem;
  color: var(--chalk);
}

.stage {
  grid-area: stage;
  align-self: center;
}

main > header {
  grid-area: header;
  display: flex;
  align-items: center;
  justify-content: space-between;
}

h1 {
  margin: 0;
  font-size: 0.85rem;
  font-weight: 800;
  line-height: 1.05;
  letter-spacing: 0.08em;
  text-transform: uppercase;
}

h1 em {
  display: block;
  color: var(--ball);
  font-size: 1.35rem;
  letter-spacing: 0;
}

.panel {
  grid-area: panel;
  display: flex;
  flex-direction: column;
  gap: 0.6rem;
  overflow-y: auto;
}

.panel > section {
  padding: 0.85rem 1rem;
  border-radius: 14px;
  background: var(--panel);
}
