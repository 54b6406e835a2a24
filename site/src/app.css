main {
  display: grid;
  grid-template:
    "header panel" auto
    "stage  panel" minmax(0, 1fr) / minmax(0, 1fr) clamp(26rem, 34vw, 33rem);
  height: 100dvh;
  background: radial-gradient(90% 80% at 34% 74%, #35306a, #1d1d40 55%, var(--night));
}

.stage { grid-area: stage; container-type: inline-size; display: grid; grid-template: minmax(0, 1fr) auto / minmax(0, 1fr) }

@media (max-width: 62rem) {
  main { grid-template: "header" auto "stage" auto "panel" auto / minmax(0, 1fr); height: auto }
  .stage { height: min(82dvh, max(68vw + 9rem, 39rem)) }
}

/* A phone that's held sideways has little height, so the page scrolls instead of squeezing the tree. */
.stage { min-height: 26rem }
main { min-height: 32rem }
