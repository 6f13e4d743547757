section { display: grid; gap: 0.75rem; }

.scores {
  display: grid;
  grid-template-columns: repeat(3, 1fr);
  gap: 1rem;
  color: var(--good);
}

.short { color: var(--bad); }
dt { font-size: 0.85rem; color: var(--foreground); }
dd { margin: 0; }
.score { font: 2.1rem / 1.15 var(--font-heading); }
.needed { font-size: 0.72rem; color: var(--dim); }

.bar {
  position: relative;
  height: 4px;
  margin-block: 0.2rem 0.3rem;
  border-radius: 2px;
  background: var(--hairline);
}

.fill {
  height: 100%;
  border-radius: inherit;
  background: var(--good);
  transform-origin: left;
}

.short .fill { background: var(--bad); }
.unmarked { color: var(--moonlight); }
.unmarked .fill { background: var(--moonlight); }
.mark { position: absolute; inset-block: -3px; width: 2px; background: var(--foreground); }

.moves { display: grid; margin: 0; padding: 0; list-style: none; }

.hearing {
  display: flex;
  align-items: center;
  justify-content: space-between;
  gap: 0.5rem;
  font-size: 0.78rem;
  color: var(--dim);
}

.hearing label { flex: none; gap: 0.4rem; font-size: 0.85rem; color: var(--foreground); }
li { margin: 0; border-top: 1px solid var(--hairline); color: var(--firelight); }

.move {
  display: grid;
  grid-template-columns: 1.1rem 1fr auto;
  align-items: center;
  gap: 0.4rem;
  width: calc(100% + 1rem);
  margin-inline: -0.5rem;
  padding: 0.35rem 0.5rem;
  border-radius: 6px;
  font-size: 0.82rem;
  line-height: 1.35;
  text-align: start;
  color: inherit;
  cursor: pointer;

  &:hover { background: rgb(150 180 255 / 0.12); }
}

.result { padding-bottom: 0.75rem; border-bottom: 1px solid var(--hairline); font-size: 0.85rem; }
.result span { display: block; }
.result strong { font: 1.6rem / 1.2 var(--font-heading); color: var(--firelight); }
li > :global(.practise) { margin: 0 0 0.5rem 1.5rem; }
.words { display: grid; }

p { margin: 0; }
.leftover { font-size: 0.82rem; color: var(--firelight); }
.caught { color: var(--good); }
.missed { color: var(--bad); }
.ordinal, .sung { color: var(--dim); }
strong { font-size: 0.92rem; color: var(--foreground); }

@media (prefers-reduced-motion: no-preference) {
  .fill { animation: fill 0.9s ease-out; }
}

@keyframes fill {
  from { scale: 0 1; }
}
