header { grid-area: header; container-type: inline-size; display: flex; align-items: center; gap: 0.4rem 1rem; padding: 0.9rem 1rem 0.25rem 1.25rem }

h1 { margin: 0 auto 0 0; font: italic 500 1.7rem var(--font-heading); white-space: nowrap; color: var(--lamplight) }

.languages { display: flex; padding: 3px; border: 1px solid #ffffff1c; border-radius: 2rem }

.languages button {
  display: flex;
  align-items: center;
  justify-content: center;
  gap: 0.3rem;
  padding: 0.25rem 0.85rem;
  border-radius: 2rem;
  font: 1.05rem var(--font-heading);
  color: #c9c5e6;
}

.languages button:hover { color: white }
.languages button[aria-pressed="true"] { background: var(--lamplight); color: var(--night) }

.tools { display: flex }

/* Each finished language takes more room, so in a narrow header the title may break in two. */
@container (max-width: 42rem) {
  h1 { font-size: 1.2rem; line-height: 1; white-space: normal }
}

@media (max-width: 40rem) {
  header { flex-wrap: wrap; padding: 0.5rem 0.75rem }
  h1 { font-size: 1.5rem; line-height: normal }
  .languages { order: 1; width: 100% }
  .languages button { flex: 1; padding-inline: 0 }
}
