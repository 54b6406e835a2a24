/* The height is fixed, so that the tree doesn't move under the pointer when the words change. */
.caption {
  position: relative;
  display: grid;
  grid-template-columns: minmax(0, 1fr) auto;
  align-content: center;
  gap: 0.35rem 1rem;
  height: 7.75rem;
  margin: 0 1rem 1rem;
  padding: 0 1.25rem;
  border: 1px solid #ffffff1c;
  border-radius: 16px;
  background: #12132b99;
  outline: none;
}

p { margin: 0 }
.headline { font: 1.5rem/1.3 var(--font-heading); color: #fff6e3 }
.detail { color: #c9c5e6 }

.objection { color: #ffb4a8 }
.lyrics { font: italic 1.6rem/1.45 var(--font-heading); text-align: center; color: #fff6e3; animation: appear 0.8s }

.buttons { display: flex; align-items: center; gap: 0.5rem }

.traits { grid-column: 1 / -1; display: flex; gap: 0 1.75rem; margin: 0; line-height: 1.25 }
dt { font-size: 0.68rem; letter-spacing: 0.06em; text-transform: uppercase; color: #a5a1cf }
dd { margin: 0; font-size: 0.9rem; color: var(--lamplight) }

.legend { position: absolute; inset: auto 0 100%; padding: 0.15rem; font-size: 0.8rem; text-align: center; color: #c9c5e6; pointer-events: none }
