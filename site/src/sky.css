.frame {
  position: relative;
  min-height: 15rem;
  border: 1px solid var(--hairline);
  border-radius: 6px;
  background: rgb(7 11 28 / 0.3);
  transition: border-color 0.3s;
  user-select: none;
  -webkit-user-select: none;
}

.frame.open { border-color: rgb(255 196 107 / 0.5); }

svg, .axes, .overlay {
  position: absolute;
  inset: 0;
  width: 100%;
  height: 100%;
}

/* A line may run off the top, so that a drawing that starts too high keeps its shape. */
svg { overflow: visible; }
svg:focus:not(:focus-visible) { outline: none; }
.open svg { cursor: crosshair; touch-action: none; }
.headroom { fill: transparent; }

.grid path {
  stroke: var(--hairline);
  stroke-dasharray: 2 6;
  vector-effect: non-scaling-stroke;
}

.upstaged { visibility: hidden; }
.elapsed { fill: rgb(191 224 255 / 0.07); }
.drawing { color: var(--firelight); }

.axes, .overlay { pointer-events: none; }
.axes span { position: absolute; padding: 0.3rem 0.5rem; font-size: 0.75rem; color: var(--dim); }
.high { top: 0; }
.low { bottom: 0; }

.legend { position: absolute; top: 0.6rem; right: 0.6rem; display: grid; font-size: 0.8rem; }
.legend span::before { content: "━ "; }
.theirs { color: var(--moonlight); }

.overlay {
  display: grid;
  place-content: center;
  justify-items: center;
  gap: 1rem;
  padding: 1.5rem;
  text-align: center;
}
