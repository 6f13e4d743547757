.head, .jaw { transition: rotate 0.45s ease-in-out; }
.head { transform-origin: 8px -78px; rotate: 48deg; }
.jaw { transform-origin: 19px -97px; rotate: -22deg; }
.howling .head, .howling .jaw { rotate: 0deg; }

.ripples path {
  fill: none;
  stroke: currentColor;
  stroke-width: 2.5;
  stroke-linecap: round;
  opacity: 0;
}

@media (prefers-reduced-motion: no-preference) {
  .ripples path { animation: spread 1.8s ease-out infinite; }
  .ripples path:nth-child(2) { animation-delay: 0.6s; }
  .ripples path:nth-child(3) { animation-delay: 1.2s; }
}

@keyframes spread {
  from { scale: 0.15; opacity: 0.9; }
  to { scale: 1.5; opacity: 0; }
}
