.stars {
  position: absolute;
  inset: 0;
  z-index: -1;
  width: 100%;
  height: 100%;
  fill: #dfe8ff;
  opacity: 0.55;
}

/* Its height sets its scale, and a wider window sees more of the hills. */
.valley {
  display: block;
  width: 100%;
  height: var(--valley-height);
  overflow: visible;
  pointer-events: none;
}

.moon { fill: #edf1fb; }
.craters { fill: #dde4f4; }
.caller, .crag { fill: #111a38; }
.caller { color: #8fb4f0; animation: arrive 0.6s; }
.forest { fill: #0d1530; }
.ledge { fill: var(--ground); }

.seated { fill: var(--ground); transition: filter 0.5s; animation: arrive 1.2s; }
.lit { filter: drop-shadow(0 0 7px currentColor); }

@keyframes arrive {
  from { opacity: 0; }
}
