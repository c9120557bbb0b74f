@import "stet/look";

@palette { color: #7a5bd0 }

:root {
  --font-sans: "Avenir Next", "Trebuchet MS", "Liberation Sans", sans-serif;
  --font-heading: var(--font-sans);
  --radius: 10px;
  --ink: #1d1530;
  --chalk: #fff4e0;
  --panel: #231b3d;
  --ball: #ff8a45;
  --good: #7df0a5;
  --bad: #ff8f8f;
  --rounding: 14px;
}

/* The page is always dark, and the look's grays give way to the picture's purples. */
html.dark {
  --background: #130e24;
  --foreground: var(--chalk);
  --secondary: #382d5e;
  --accent: #483a78;
  --border: #ffffff1a;
  --ring: var(--ball);
  --popover: var(--panel);
  --muted-foreground: #b9aed6;
  --primary: var(--ball);
  --primary-hover: var(--chalk);
  --primary-foreground: var(--ink);
}

/* These match the jerseys in art/figures.stet. */
.side-left { --player: #ffd23f }
.side-right { --player: #4fd8ff }

.postcard {
  display: block;
  width: 100%;
}

/* The picture is as large as the window allows, with the panel beside it. */
main {
  --ticker-height: 4.2rem;
  --panel-width: 22rem;
  --margin: 1rem;
  --stage-width: min(
    100vw - var(--panel-width) - 3 * var(--margin),
    (100dvh - var(--ticker-height) - 2 * var(--margin)) / 0.72
  );

  display: grid;
  grid-template:
    "stage  panel" auto
    "ticker panel" auto
    / var(--stage-width) var(--panel-width);
  gap: 0 var(--margin);
  place-content: center;
  min-height: 100dvh;
}

.masthead {
  display: flex;
  align-items: center;
}

h1 {
  margin: 0 auto 0 0;
  font-size: 0.85rem;
  font-weight: 800;
  line-height: 1.05;
  letter-spacing: 0.08em;
  text-transform: uppercase;
  white-space: nowrap;
}

h1 em {
  display: block;
  color: var(--ball);
  font-size: 1.2rem;
  letter-spacing: 0;
}

.panel {
  grid-area: panel;
  display: flex;
  flex-direction: column;
  gap: 0.6rem;
  height: 0;
  min-height: max(100%, min(36rem, 100dvh - 2 * var(--margin)));
  align-self: center;
  overflow-y: auto;
}

.panel > section {
  padding: 0.85rem 1rem;
  border-radius: var(--rounding);
  background: var(--panel);
}

/* Toasts go in the sky, where they don't cover the controls. */
.toasts {
  --toasts-inset: 1.5rem 0 auto;

  margin-inline: auto;
}

/* On a tall screen, it's all one column. */
@media (max-aspect-ratio: 1), (max-width: 34rem) {
  main {
    --ticker-height: 5.2rem;

    display: flex;
    flex-direction: column;
    justify-content: start;
    max-width: max(26rem, 80dvh);
    margin-inline: auto;
    padding: 0.4rem;
  }

  .panel {
    display: contents;
  }

  .masthead {
    order: -1;
    padding: 0 0 0.4rem 0.3rem;
  }

  .panel > section {
    margin-top: 0.4rem;
    padding: 0.65rem 0.8rem;
  }

  .panel > .scorecard {
    order: 1;
  }
}

/* On a phone that's on its side, the controls come before the scorecard, and take less room. */
@media (max-height: 32rem) {
  main {
    --margin: 0.4rem;
    --ticker-height: 3.8rem;
  }

  .panel {
    gap: 0.3rem;
  }

  .panel > section {
    padding-block: 0.45rem;
  }

  .panel > .scorecard {
    flex: none;
    order: 1;
  }
}
