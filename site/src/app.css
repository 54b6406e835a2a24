main {
  display: grid;
  grid-template:
    "header panel" auto
    "losses panel" auto
    "stage  panel" minmax(0, 1fr) / minmax(0, 1fr) clamp(26rem, 34vw, 33rem);
  height: 100dvh;
  background: radial-gradient(90% 80% at 34% 74%, #35306a, #1d1d40 55%, var(--night));
}

.stage {
  --height: 100%;
  --caption-height: 7.75rem;
  --caption-margin: 1rem;
  grid-area: stage;
  container-type: inline-size;
  display: grid;

  /* The tree's height is set, so that it stays still when the caption grows. */
  grid-template: calc(var(--height) - var(--caption-height) - var(--caption-margin)) auto / minmax(0, 1fr);
}

/* Buttons and words are larger for a finger. */
@media (pointer: coarse) {
  .stage { --caption-height: 8.5rem }
}

/* This width and the next must match widths.stet, and the other style sheets. */
@media (max-width: 62rem) {
  main { grid-template: "header" auto "losses" auto "stage" auto "panel" auto / minmax(0, 1fr); height: auto }
  .stage { --height: clamp(26rem, 82dvh, max(68vw + 9rem, 39rem)) }
}

@media (max-width: 40rem) {
  .stage { --caption-height: 12rem; --caption-margin: 0.5rem }
}

/* In a window with little height, the page scrolls instead of squeezing the tree. */
main { min-height: 32rem }
