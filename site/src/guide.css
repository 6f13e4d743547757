section { display: grid; gap: 0.75rem; }
h2 { font-size: 1.3rem; }
p { margin: 0; font-size: 0.85rem; color: var(--dim); }
ul { margin: 0; padding: 0; border-top: 1px solid var(--hairline); }

li {
  display: grid;
  grid-template-columns: 1fr auto auto;
  align-items: center;
  margin: 0;
  border-bottom: 1px solid var(--hairline);
}

button {
  justify-content: start;
  gap: 0.6rem;
  height: 2.75rem;
  padding-inline: 0.25rem;
  color: inherit;
}

button svg { width: 2.5rem; height: 2.75rem; overflow: visible; color: var(--moonlight); }

.weak { color: var(--firelight); }
.tries { display: flex; margin-inline-end: 0.5rem; font-size: 0.7rem; }
li > :global(.practise) { grid-column: 3; }

.results {
  grid-column: 1 / -1;
  display: flex;
  flex-wrap: wrap;
  gap: 0.1rem 0.4rem;
  margin-bottom: 0.4rem;
  font-size: 0.68rem;
  color: var(--dim);
}

.results span + span { padding-inline-start: 0.4rem; border-inline-start: 1px solid var(--hairline); }
