path {
  fill: none;
  stroke: currentColor;
  stroke-linecap: round;
  stroke-linejoin: round;
  vector-effect: non-scaling-stroke;
  pointer-events: none;
}

.line { stroke-width: 3.5; }
.glow { stroke-width: 12; opacity: 0.14; }
.spark { stroke: white; stroke-width: 12; }
.around-spark { stroke-width: 32; opacity: 0.3; }
.beam { fill: currentColor; opacity: 0.16; }
.aglow { stroke-width: 14; opacity: 0.45; }
