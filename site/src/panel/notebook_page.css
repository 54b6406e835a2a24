.words { flex: none; justify-content: space-between; gap: 0; margin: 0; padding: 0 0.6rem; border-color: var(--rule) }
.words :global([role="tab"]) { position: relative; padding: 0.6rem 0.1rem; font-size: 1.05rem }

.entry { display: flex; flex: 1; flex-direction: column; min-height: 0; margin: 0; padding: 0 }
.scroller { display: flex; flex: 1; flex-direction: column; gap: 0.6rem; padding: 0.75rem 1rem; overflow-y: auto }
