@import "stet/look";

@palette { color: #e0ac45; gray: warm }

:root {
  --font-heading: "Iowan Old Style", "Palatino Linotype", Palatino, Georgia, "Liberation Serif", serif;
  --font-size: 15px;
}

.workshop {
  display: grid;
  grid-template: auto minmax(0, 1fr) / minmax(0, 1fr) 19.5rem;
  gap: 0.6rem 1.25rem;
  height: 100dvh;
  min-height: 32rem;
  padding: 0.75rem 1.25rem;
}

h1 { margin: 0; font-size: 1.7rem; font-weight: 500; color: #f3e7cd; white-space: nowrap }

.workshop > header {
  display: flex;
  flex-wrap: wrap;
  grid-column: 1 / -1;
  gap: 0.5rem 1rem;
  align-items: center;
  justify-content: space-between;
}

.tools { display: flex; gap: 0.1rem; margin: 0; padding: 0; border: 0 }

main { display: flex; flex-direction: column; gap: 0.5rem }
main > footer { display: flex; gap: 0.5rem; align-items: center; min-height: 3.2rem }

.coach { flex: 1; margin: 0; line-height: 1.3 }

.basin { position: relative; flex: 1 }
.stage, .basin canvas { position: absolute; inset: 0; width: 100%; height: 100% }
.stage { touch-action: none; user-select: none; cursor: crosshair }

#pool {
  object-fit: contain;
  background: var(--background);
  touch-action: none;
  cursor: pointer;
  animation: flood 1.2s ease-out;
}

@keyframes flood { from { opacity: 0 } }

aside { display: flex; flex-direction: column; gap: 1rem; padding-inline: 3px; overflow-y: auto }
aside h2 { margin: 0 0 0.4rem; font: 500 1.25rem var(--font-heading); color: #f3e7cd }
aside h2 small { margin-inline-start: 0.3rem; letter-spacing: 0; font: 0.8rem var(--font-sans); color: var(--muted-foreground) }

dialog.help { width: min(52rem, 100vw - 2rem); max-width: none }

/* Two lines beside the buttons no longer hold the longest advice, so it goes above them. It always
   has room for the longest, so that a change of advice never moves the floor. */
@media (max-width: 78rem) {
  main > footer { flex-wrap: wrap; justify-content: center }
  .coach { flex-basis: 100%; min-height: 3lh; align-content: center; text-align: center }
}

@media (max-width: 50rem) {
  .workshop { grid-template: none / minmax(0, 1fr); height: auto; padding-inline: 0.6rem }
  .workshop > header { justify-content: center; gap: 0.2rem 1rem }
  .basin { flex: none; aspect-ratio: 4 / 3; max-height: 80dvh }
  aside { display: grid; grid-template-columns: repeat(auto-fit, minmax(17rem, 1fr)); overflow: visible }
}

@media (max-width: 24rem) {
  .coach { min-height: 4lh }
}
