section { display: grid; gap: 0.75rem; }
h2 { font-size: 1.3rem; }
p { margin: 0; font-size: 0.85rem; color: var(--dim); }
ul { margin: 0; padding: 0; border-top: 1px solid var(--hairline); }

li {
  display: flex;
  align-items: center;
  margin: 0;
  border-bottom: 1px solid var(--hairline);
}

button {
  flex: 1;
  justify-content: start;
  gap: 0.6rem;
  height: 3.25rem;
  padding-inline: 0.25rem;
  color: inherit;
}

button svg { width: 2.5rem; height: 3.25rem; overflow: visible; color: var(--moonlight); }

.weak { color: var(--firelight); }
.tries { display: flex; margin-inline-end: 0.5rem; font-size: 0.7rem; }
