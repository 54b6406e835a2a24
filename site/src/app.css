main {
  display: grid;
  grid-template:
    "header panel" auto
    "stage  panel" minmax(0, 1fr) / minmax(0, 1fr) 29rem;
  height: 100dvh;
  background: radial-gradient(90% 80% at 34% 74%, #35306a, #1d1d40 55%, var(--night));
}

header { grid-area: header; display: flex; align-items: center; gap: 0.5rem 1rem; padding: 0.9rem 1rem 0 1.25rem }
h1 { margin: 0; font: italic 500 1.7rem var(--font-heading); color: var(--lamplight) }

.stage { grid-area: stage; display: grid; grid-template: minmax(0, 1fr) auto / minmax(0, 1fr) }
