.draft { display: grid; grid-template: 1fr 1fr / minmax(0, 1fr) 1.25rem; outline: none }

/* The height is fixed, so that the pieces above don't move as the words change. */
.sentence { grid-area: 1 / 1 / 3; height: 5lh; overflow-y: auto; scrollbar-width: none; font: 1rem/1.375 var(--font-heading) }
p { margin: 0 }
.shut { color: #6a647b }

/* These take the place of a scroll bar, which many devices hide until it's used. */
.more { display: grid; place-items: center; width: 1.25rem; height: 1.25rem; border-radius: 50%; background: var(--primary); color: white }
.above { grid-area: 1 / 2; align-self: start }
.below { grid-area: 2 / 2; align-self: end }

@media (width > 62rem) and (max-height: 45rem) {
  .sentence { height: 2lh }
}
