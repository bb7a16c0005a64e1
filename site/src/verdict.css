.verdict { display: grid; gap: 0.6rem; margin-block: auto; text-align: center }
p { margin: 0 }
.verdict h2 { margin: 0; font-size: 3rem; line-height: 1; color: #f0c66a }

ol { display: grid; gap: 0.8rem; margin: 1rem 0; padding: 1.2rem 0.4rem; border-block: 1px solid var(--border) }
li { display: grid; grid-template-columns: 1.9rem 1fr; margin: 0; text-align: start; color: var(--muted-foreground) }

li::before {
  content: "";
  grid-row: 1 / 3;
  align-self: center;
  width: 0.9rem;
  height: 0.9rem;
  border: 1px solid;
  rotate: 45deg;
}

.earned { color: #f0c66a }
.earned::before { background: currentColor }
