.verdict {
  display: grid;
  flex: none;
  grid-template-columns: minmax(0, 1fr) auto;
  align-items: end;
  gap: 0 0.25rem;
  padding: 0.7rem 1rem;
  border-top: 1px solid var(--rule);
  background: #f4ebd6;
}

/* This height is fixed, so that the pieces above don't move as the words change. */
.remark { grid-column: 1 / -1; min-height: 2.7rem; margin: 0; font-size: 0.875rem; line-height: 1.35; color: #5a546b }

.mistake { color: var(--wrong); animation: appear 0.3s }

@media (width > 62rem) and (max-height: 45rem) {
  .verdict { padding-block: 0.4rem }
}
