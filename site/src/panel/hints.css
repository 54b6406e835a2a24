.hints { display: flex; flex-wrap: wrap; gap: 0.4rem }
.hints button { flex: 1; padding-inline: 0.3rem }

.hint { margin: 0; font-size: 0.9rem; animation: appear 0.3s }
q { font: italic 1.05rem var(--font-heading) }
