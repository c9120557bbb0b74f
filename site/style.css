@import "stet/look";

@palette { color: #7a5bd0 }

:root {
  --font-sans: "Avenir Next", "Trebuchet MS", "Liberation Sans", sans-serif;
  --font-heading: var(--font-sans);
  --radius: 10px;
  --ink: #1d1530;
  --chalk: #fff4e0;
  --panel: #231b3d;
  --ball: #ff8a45;
  --good: #7df0a5;
  --bad: #ff8f8f;
  --rounding: 14px;
}

/* The page is always dark, and the look's grays give way to the picture's purples. */
html.dark {
  --background: #130e24;
  --foreground: var(--chalk);
  --secondary: #382d5e;
  --accent: #483a78;
  --border: #ffffff1a;
  --ring: var(--ball);
  --popover: var(--panel);
  --muted-foreground: #b9aed6;
  --primary: var(--ball);
  --primary-hover: var(--chalk);
  --primary-foreground: var(--ink);
}

/* These match the jerseys in art/figures.stet. */
.side-left { --player: #ffd23f }
.side-right { --player: #4fd8ff }

.postcard {
  display: block;
  width: 100%;
}

/* The picture is as large as the window allows, with the panel beside it. */
html {
  /* Its height over its width, which are 720 and 1000 in rules/skyline.stet. */
  --picture-shape: 0.72;
  --ticker-height: 4.2rem;
  --panel-width: 22rem;
  --margin: 1rem;
  --stage-width: min(
    100vw - var(--panel-width) - 3 * var(--margin),
    (100dvh - var(--ticker-height) - 2 * var(--margin)) / var(--picture-shape)
  );
  --stage-height: calc(var(--picture-shape) * var(--stage-width));

  /* Whatever gets the focus comes out from under the picture. */
  scroll-padding-top: calc(var(--stage-height) + 0.2rem);
}

main {
  display: grid;
  grid-template:
    "stage  panel" var(--stage-height)
    "ticker panel" auto
    / var(--stage-width) var(--panel-width);
  gap: 0 var(--margin);
  place-content: center;
  min-height: 100dvh;
}

.masthead {
  display: flex;
  align-items: center;
}

h1 {
  margin: 0 auto 0 0;
  font-size: 0.85rem;
  font-weight: 800;
  line-height: 1.05;
  letter-spacing: 0.08em;
  text-transform: uppercase;
  white-space: nowrap;
}

h1 em {
  display: block;
  color: var(--ball);
  font-size: 1.2rem;
  letter-spacing: 0;
}

.panel {
  grid-area: panel;
  display: flex;
  flex-direction: column;
  gap: 0.6rem;
  height: 0;
  min-height: max(100%, min(36rem, 100dvh - 2 * var(--margin)));
  align-self: center;
  overflow-y: auto;
}

.panel > section {
  padding: 0.85rem 1rem;
  border-radius: var(--rounding);
  background: var(--panel);
}

/* Toasts go in the sky, where they don't cover the controls. */
.toasts {
  --toasts-inset: 1.5rem 0 auto;

  margin-inline: auto;
}

/* On a tall screen, it's all one column, and the picture leaves room for the rest to scroll in. */
@media (max-aspect-ratio: 1), (max-width: 34rem) {
  html {
    --ticker-height: 5.2rem;
    --page-width: min(100vw, max(26rem, 80dvh));
    --stage-width: min(var(--page-width) - 0.8rem, 60dvh / var(--picture-shape));
  }

  main {
    display: flex;
    flex-direction: column;
    justify-content: start;
    max-width: var(--page-width);
    margin-inline: auto;
    padding: 0.4rem;
  }

  /* The shadow hides what scrolls past the picture's sides and corners. */
  main > .stage {
    align-self: center;
    width: min(100%, var(--stage-width));
    box-shadow: 0 0 0 50vw var(--background);
    clip-path: inset(0 -50vw);
  }

  .panel {
    display: contents;
  }

  .masthead {
    order: -1;
    padding: 0 0 0.4rem 0.3rem;
  }

  /* The title gives way on a narrow phone, or the page would scroll sideways, picture and all. */
  h1 {
    /* The margins and the three buttons, which are widest on a touch screen, take this much. */
    --beside-title: 13.2rem;

    /* "Rooftop Shot" is about this many times as wide as the h1's font size. */
    --title-ems: 11.3;

    min-width: 0;
    overflow-x: clip;
    font-size: min(0.85rem, (100vw - var(--beside-title)) / var(--title-ems));
  }

  h1 em {
    font-size: calc(1.2em / 0.85);
  }

  .panel > section {
    margin-top: 0.4rem;
    padding: 0.65rem 0.8rem;
  }

  .panel > .scorecard {
    order: 1;
  }
}

/* On a phone that's on its side, the controls come before the scorecard, and take less room. */
@media (max-height: 32rem) {
  html {
    --margin: 0.4rem;
    --ticker-height: 3.8rem;
  }

  .panel {
    gap: 0.3rem;
  }

  .panel > section {
    padding-block: 0.45rem;
  }

  .panel > .scorecard {
    flex: none;
    order: 1;
  }
}
