dl { display: flex; gap: 1rem; margin: 0 0 0.3rem }
.score { display: grid; grid-template-columns: auto auto; column-gap: 0.5rem; align-items: center; line-height: 1.2 }
dt { margin: 0; font-size: 0.85rem; font-weight: 600; color: var(--foreground) }
dd { margin: 0; font-size: 0.8rem; color: var(--muted-foreground); white-space: nowrap }

/* Its width is fixed, so that a new score never makes the header wrap and move the floor. */
.figure { grid-area: 1 / 1 / 3; width: 4rem; font: 1.7rem var(--font-heading); color: #f0c66a; text-align: end }

/* This hangs in the gap below the header, for the same reason. */
dd:has(.astride) { position: relative }
.astride { position: absolute; top: 100%; left: 0; line-height: 1 }

/* These are the keys to the marks on the floor. */
i { display: inline-block; width: 0.7em; height: 0.7em; margin-inline-end: 0.4em; border: 2px solid }
.crooked { color: #ff3b30; rotate: 20deg }
.astride i { border: 0; background: #d17bff; clip-path: polygon(20% 0, 50% 30%, 80% 0, 100% 20%, 70% 50%, 100% 80%, 80% 100%, 50% 70%, 20% 100%, 0 80%, 30% 50%, 0 20%) }
.gap { color: #ff9f0a; border-radius: 50% }

@media (max-width: 50rem) {
  dl { flex: 1 0 100%; justify-content: space-around }
  .score { grid-template-columns: auto; justify-items: center }
  .figure { grid-area: auto; font-size: 1.4rem; text-align: center }
}
