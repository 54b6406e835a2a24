.losses {
  grid-area: losses;
  display: grid;
  grid-template-columns: auto minmax(0, 1fr) auto;
  align-items: center;
  gap: 0.75rem;
  margin: 0.25rem 1rem 0.5rem;
  padding: 0.5rem 0.75rem;
  border: 1px solid var(--lamplight);
  border-radius: var(--radius);
  background: #ffd98a1a;
  color: var(--lamplight);
}

p { margin: 0; color: #fff6e3 }

@media (max-width: 40rem) {
  .losses { margin-inline: 0.5rem }
}
