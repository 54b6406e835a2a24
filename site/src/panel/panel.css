.panel {
  grid-area: panel;
  display: flex;
  flex-direction: column;
  margin: 1rem 1rem 1rem 0;
  overflow: hidden;
  border-radius: 16px;
  background: var(--paper);
  color: var(--foreground);
}

.leaves { flex: none; gap: 0; margin: 0; border: 0; box-shadow: none; background: #e9dec6 }

.leaves :global([role="tab"]) {
  flex: 1;
  flex-wrap: wrap;
  align-items: baseline;
  justify-content: center;
  row-gap: 0;
  padding: 0.6rem 0.5rem;
  border: 0;
  border-radius: 0;
  box-shadow: none;
  color: #5a546b;
  outline-offset: -3px;
}

.leaves :global([aria-selected="true"]) { background: var(--paper); color: var(--foreground) }
.leaves span { font: 600 1.15rem var(--font-heading) }
.leaves small { font-size: 0.78rem; font-weight: 400; color: #5a546b }

.leaf { display: flex; flex: 1; flex-direction: column; min-height: 0; margin: 0; padding: 0 }

@media (max-width: 62rem) {
  .panel { margin: 0 0.5rem 0.5rem }
}
