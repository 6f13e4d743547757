section { display: grid; gap: 0.75rem; }

.scores {
  display: grid;
  grid-template-columns: repeat(3, 1fr);
  gap: 1rem;
  color: var(--good);
}

.short { color: var(--bad); }
dt { font-size: 0.85rem; color: var(--foreground); }
dd { margin: 0; }
.score { font: 2.1rem / 1.15 var(--font-heading); }
.needed { font-size: 0.72rem; color: var(--dim); }

.bar {
  position: relative;
  height: 4px;
  margin-block: 0.2rem 0.3rem;
  border-radius: 2px;
  background: var(--hairline);
}

.fill {
  height: 100%;
  border-radius: inherit;
  background: var(--good);
  transform-origin: left;
}

.short .fill { background: var(--bad); }
.mark { position: absolute; inset-block: -3px; width: 2px; background: var(--foreground); }

.moves { display: grid; margin: 0; padding: 0; list-style: none; }

li {
  display: grid;
  grid-template-columns: 1.1rem 1fr auto;
  align-items: center;
  gap: 0.4rem;
  margin: 0;
  padding-block: 0.35rem;
  border-top: 1px solid var(--hairline);
  font-size: 0.82rem;
  line-height: 1.35;
  color: var(--firelight);
}

p { margin: 0; }
.leftover { font-size: 0.82rem; color: var(--firelight); }
.caught { color: var(--good); }
.missed { color: var(--bad); }
.ordinal, .sung { color: var(--dim); }
strong { font-size: 0.92rem; color: var(--foreground); }

@media (prefers-reduced-motion: no-preference) {
  .fill { animation: fill 0.9s ease-out; }
}

@keyframes fill {
  from { scale: 0 1; }
}
