.chooser { width: min(26rem, 100vw - 1rem); max-width: none; background: var(--paper); color: var(--foreground) }

h2 { margin: 0; font: italic 600 1.7rem var(--font-heading) }
h3 { margin: 1.25rem 0 0.5rem; font: 600 1.15rem var(--font-heading) }
p { margin: 0.25rem 0 0.75rem }

form { display: grid; gap: 0.75rem }
[role="alert"] { margin: 0; color: var(--wrong) }

ul { display: grid; grid-template-columns: repeat(auto-fill, minmax(10.5rem, 1fr)); gap: 0.4rem; margin: 0; padding: 0; list-style: none }
li { margin: 0 }
li button { width: 100% }
li button[aria-current="true"] { background: var(--lamplight) }
