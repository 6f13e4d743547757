.controls {
  display: flex;
  flex-wrap: wrap;
  align-items: center;
  gap: 0.5rem;
  min-height: 2.75rem;
}

button { min-height: 2.75rem; }
label { margin-inline: 0.5rem; }
.onward { margin-inline-start: auto; }

@media (width < 40rem) {
  button { flex: 1 1 auto; }
  button:nth-child(-n + 2) { flex-basis: 40%; }
}
