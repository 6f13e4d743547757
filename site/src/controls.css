.controls {
  display: flex;
  flex-wrap: wrap;
  align-items: center;
  gap: 0.5rem;
  min-height: 2.75rem;
}

button { min-height: 2.75rem; }
label { margin-inline: 0.5rem; }
.onward { margin-inline-start: auto; }

.lesson { display: flex; flex-basis: 100%; align-items: center; gap: 0.5rem; min-height: 2.75rem; }
.lesson p { flex: 1; margin: 0; font-size: 0.9rem; line-height: 1.25; color: var(--moonlight); }
.lesson span { white-space: nowrap; }
.lesson button { flex: none; }

@media (width < 40rem) {
  .controls > button { flex: 1 1 auto; }
  .controls > button:nth-child(-n + 2) { flex-basis: 40%; }

  /* It has a row of its own, so the main button stays where "Howl back" was. */
  .controls > .call-back { order: 1; flex-basis: 100%; }
}
