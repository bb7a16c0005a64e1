.block { position: relative }

/* With no floor under it, the piece lies on the end grain of a chopping block. */
canvas {
  display: block;
  width: 100%;
  aspect-ratio: 312 / 204;
  border-radius: 0.6rem;
  background:
    radial-gradient(circle, transparent 30%, #2a160899),
    repeating-radial-gradient(ellipse at 38% 58%, #b48a58 0, #bf9763 9px, #a27746 12px, #b48a58 14px);
  touch-action: none;
  cursor: crosshair;
}

.cuts, .turn { display: flex; gap: 0.4rem; align-items: center; margin-top: 0.5rem }
.cuts { flex-wrap: wrap; gap: 0.3rem }
.cuts button { flex: auto; padding-inline: 0.3rem; white-space: nowrap }
.turn input { flex: 1; min-width: 0 }
.turn span { width: 2.8rem; text-align: end }

.skew, .astride {
  position: absolute;
  top: 0.4rem;
  left: 0.4rem;
  padding: 0.1rem 0.5rem;
  border-radius: 1rem;
  background: #000b;
  font-size: 0.8rem;
  pointer-events: none;
}

.astride { top: auto; bottom: 0.4rem; color: #e2adff }
