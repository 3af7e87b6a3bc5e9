.viewport {
  display: block;
  width: 100%;
  height: 100%;
  background: #f7f1e6;
  pointer-events: none;
}

/* These have to be the fonts that rules/fonts.stet measures, and it knows nothing of kerning. */
text {
  font-family: "Times New Roman", Times, "Liberation Serif", serif;
  font-kerning: none;
  font-variant-ligatures: none;
  letter-spacing: 0;
  text-rendering: geometricPrecision;
  dominant-baseline: central;
  fill: #1c1838;
}

.words-paragraph { font-family: Helvetica, Arial, "Liberation Sans", sans-serif }
.words-quote { fill: #a5372d }
