.call { color: var(--moonlight); }
.drawing { color: var(--firelight); }

.band { fill: rgb(191 224 255 / 0.02); }
.band:nth-of-type(even) { fill: rgb(191 224 255 / 0.06); }
.band.missed { fill: rgb(255 120 120 / 0.16); }

.tie {
  stroke: rgb(255 255 255 / 0.5);
  stroke-dasharray: 3 4;
  vector-effect: non-scaling-stroke;
}

.move-number {
  position: absolute;
  top: 0;
  width: 1.25rem;
  translate: -50% -50%;
  border-radius: 50%;
  background: #26355f;
  font-size: 0.72rem;
  line-height: 1.25rem;
  text-align: center;
}
