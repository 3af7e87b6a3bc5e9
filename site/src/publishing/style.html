<style>
/* The downloaded page. With no script, it's a plain column whose sizes follow rules/typeset.stet. */
html {
  /* A scrollbar that came and went would change the size that the story is laid out for. */
  overflow: hidden scroll;
  overflow-anchor: none;
  background: #f7f1e6;
  color: #1c1838;
  -webkit-text-size-adjust: none;
  text-size-adjust: none;
}

body { margin: 0 }

main {
  /* This goes from 0 at a phone's width to 1px at a desktop's. */
  --growth: clamp(0px, (100vw - 375px) / 1065, 1px);
  --column: calc(100% - 2 * (24px + 72 * var(--growth)));
  --gap: calc(56px + 56 * var(--growth));
  display: grid;
  grid-template-columns: minmax(0, 1fr);
  gap: var(--gap);
  padding: var(--gap) 0;
  overflow: clip;
}

.slot > * { display: block; margin: 0 auto }

/* These have to be the fonts that rules/fonts.stet measures, and it knows nothing of kerning. */
.heading, .paragraph, .quote {
  font-family: "Times New Roman", Times, "Liberation Serif", serif;
  font-weight: normal;
  font-kerning: none;
  font-variant-ligatures: none;
  text-rendering: geometricPrecision;
  text-align: center;
  white-space: pre-line;
  overflow-wrap: break-word;
}

.heading {
  width: min(var(--column), 9em);
  font-size: calc(54px + 70 * var(--growth));
  line-height: 1.02;
}

.paragraph {
  width: min(var(--column), 28em);
  font-family: Helvetica, Arial, "Liberation Sans", sans-serif;
  font-size: calc(20px + 10 * var(--growth));
  line-height: 1.5;
  text-align: left;
}

.quote {
  width: min(var(--column), 17em);
  color: #a5372d;
  font-size: calc(38px + 24 * var(--growth));
  line-height: 1.18;
}

img { object-fit: cover }
svg { position: absolute; width: 100%; height: 100% }
[role="img"] { position: relative }
.wide { width: min(var(--column), 1040px); aspect-ratio: 16 / 9 }
.square { width: min(var(--column), 620px); aspect-ratio: 1 }
.tall { width: min(var(--column), 520px); aspect-ratio: 3 / 4 }
.full { width: 100%; height: 100vh }
.space { height: var(--space) }
.ruler { position: fixed; top: 0 }

/* The script sets these variables. On paper, the page stays a plain column. */
@media screen {
  .playing { box-sizing: border-box; align-content: start; min-height: var(--least) }
  .playing .slot { height: var(--room) }

  .playing .slot > * {
    position: sticky;
    top: var(--top);
    width: var(--width);
    height: var(--height);
    margin: 0;
    transform: var(--transform);
    transform-origin: 0 0;
    opacity: var(--opacity);
    clip-path: var(--clip);
    pointer-events: var(--pointer);
  }

  .playing .slot > :is(.heading, .paragraph, .quote) {
    width: min-content;
    font-size: var(--font-size);
    line-height: var(--line-height);
  }

  .playing span {
    display: inline-block;
    width: 100%;
    height: var(--line-height);
    vertical-align: top;
    white-space: pre;
  }
}
</style>
