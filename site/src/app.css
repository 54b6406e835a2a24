main {
  display: grid;
  grid-template:
    "header panel" auto
    "stage  panel" minmax(0, 1fr) / minmax(0, 1fr) 29rem;
  height: 100dvh;
  background: radial-gradient(90% 80% at 34% 74%, #35306a, #1d1d40 55%, var(--night));
}

.stage { grid-area: stage; display: grid; grid-template: minmax(0, 1fr) auto / minmax(0, 1fr) }
