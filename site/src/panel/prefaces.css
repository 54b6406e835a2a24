.preface { margin: 0 0.5rem 0.5rem; font-size: 0.9rem; color: #4c4660 }

.farewell {
  display: grid;
  gap: 0.6rem;
  margin-bottom: 0.5rem;
  padding: 1rem;
  border-radius: var(--radius);
  background: linear-gradient(135deg, #ffe7b0, #f8d3d9);
  animation: appear 1.5s;
}

h2 { margin: 0; font: italic 600 1.35rem var(--font-heading) }
.farewell p { margin: 0; font-size: 0.9rem }
