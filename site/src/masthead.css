header { grid-area: header; container-type: inline-size; display: flex; align-items: center; gap: 0.4rem 1rem; padding: 0.9rem 1rem 0.25rem 1.25rem }

h1 { margin: 0 auto 0 0; font: italic 500 1.7rem var(--font-heading); white-space: nowrap; color: var(--lamplight) }

.languages { display: flex; padding: 3px; border: 1px solid #ffffff1c; border-radius: 2rem }

.languages button {
  display: flex;
  align-items: center;
  justify-content: center;
  gap: 0.3rem;
  padding: 0.25rem 0.85rem;
  border-radius: 2rem;
  font: 1.05rem var(--font-heading);
  color: #c9c5e6;
  white-space: nowrap;
}

.languages button:hover { color: white }
.languages button[aria-pressed="true"] { background: var(--lamplight); color: var(--night) }

.tools { display: flex }

/* Five buttons leave no room for moons beside the names, so each moves up to its corner. */
@container (max-width: 49rem) {
  .languages button { position: relative; padding-inline: 0.7rem }

  .languages button :global(svg) {
    position: absolute;
    top: -0.4rem;
    right: -0.1rem;
    width: 1rem;
    height: 1rem;
    padding: 1px;
    border-radius: 50%;
    background: var(--night);
    color: var(--lamplight);
  }
}

/* In a header that's narrower still, the title may break in two. */
@container (max-width: 45rem) {
  h1 { font-size: 1.2rem; line-height: 1; white-space: normal }
}

@media (max-width: 40rem) {
  header { flex-wrap: wrap; padding: 0.5rem 0.75rem }
  h1 { font-size: 1.5rem; line-height: normal }
  .languages { order: 1; width: 100% }
  .languages button { flex: auto; padding-inline: 0 }
}
