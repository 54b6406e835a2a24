.page {
  display: grid;
  grid-template: auto minmax(0, 1fr) / minmax(0, 1fr);
  height: 100dvh;
  background: radial-gradient(90% 80% at 36% 78%, #35306a, #1d1d40 55%, var(--night));
}

header { display: flex; align-items: center; gap: 0.5rem 1rem; padding: 0.6rem 1.25rem }
h1 { margin: 0; font-size: 1.6rem; font-style: italic; font-weight: 500; color: var(--lamplight) }

main { display: grid; grid-template: minmax(0, 1fr) / minmax(0, 1fr) 28rem }
.stage { display: grid; grid-template: minmax(0, 1fr) auto / minmax(0, 1fr) }

.panel {
  display: flex;
  flex-direction: column;
  margin: 0 1rem 1rem 0;
  overflow: hidden;
  border-radius: 16px;
  background: var(--paper);
  color: var(--foreground);
}
