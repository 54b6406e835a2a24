/* The height is fixed, so that the pieces above don't move as the words change. */
.sentence { height: 4.1rem; overflow-y: auto; font: 1rem/1.35 var(--font-heading) }
p { margin: 0 }

@media (width > 62rem) and (max-height: 45rem) {
  .sentence { height: 2.7rem }
}
