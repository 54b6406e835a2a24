.help { width: min(38rem, 100vw - 2rem); max-width: none; background: var(--paper); color: var(--foreground) }

h2 { margin: 0; font: italic 600 1.7rem var(--font-heading); outline: none }
h3 { margin: 1rem 0 0.5rem; font: 600 1.15rem var(--font-heading) }

ol { display: grid; gap: 0.4rem; margin: 0.75rem 0 0; padding-left: 1.3rem }

dl { display: grid; grid-template-columns: auto minmax(0, 1fr); gap: 0.35rem 1rem; margin: 0; font-size: 0.9rem }
dt { font-weight: 600; color: inherit }
dd { margin: 0 }

p { margin: 0 0 1.25rem }
