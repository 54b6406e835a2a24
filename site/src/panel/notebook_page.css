.words { flex: none; justify-content: space-between; gap: 0; margin: 0; padding: 0 0.6rem; border-color: var(--rule) }
.words :global([role="tab"]) { position: relative; padding: 0.6rem 0.1rem; font-size: clamp(0.85rem, 3.7vw, 1rem) }

.entry { display: flex; flex: 1; flex-direction: column; min-height: 0; margin: 0; padding: 0 }
.scroller { display: flex; flex: 1; flex-direction: column; gap: 0.6rem; padding: 0.75rem 1rem; overflow-y: auto }

.tick {
  position: absolute;
  top: 0.2rem;
  right: -0.2rem;
  width: 0.95rem;
  height: 0.95rem;
  padding: 2px;
  border-radius: 50%;
  background: var(--right);
  color: white;
  stroke-width: 4;
}

.defined {
  display: grid;
  gap: 0.6rem;
  padding: 1rem;
  border-radius: var(--radius);
  background: color-mix(in srgb, var(--word) 40%, white);
  outline: none;
  animation: appear 0.5s;
}

.defined h2 { margin: 0; font: italic 700 2.2rem var(--font-heading) }
.defined p { margin: 0 }
.accepted { font: 1.2rem/1.35 var(--font-heading) }
.saying q { font: italic 1rem var(--font-heading) }
.saying, .note { font-size: 0.875rem; color: #4c4660 }

/* Seven invented words can be wider than any of the four's. */
@media (max-width: 22.5rem) {
  .words { padding-inline: 0.3rem }
  .words :global(.word) { padding-inline: 0.25em }
  .tick { top: 0; width: 0.8rem; height: 0.8rem }
}
