.ribbon { transition: opacity 0.6s; }
.resting { opacity: 0.15; }
.chorus { min-width: 6.5rem; }

section {
  max-width: 91.5rem;
  margin-inline: auto;
  padding: 0 clamp(0.75rem, 3vw, 1.5rem) 3rem;
}

header {
  display: flex;
  align-items: center;
  justify-content: space-between;
  margin-bottom: 0.75rem;
}

h2 { margin: 0; font-size: 1.4rem; }
small { margin-inline-start: 0.5rem; font: 0.9rem var(--font-sans); color: var(--dim); }

ul {
  display: grid;
  grid-template-columns: repeat(8, minmax(0, 1fr));
  gap: 0.75rem;
  margin: 0;
  padding: 0;

  @media (width < 72rem) { grid-template-columns: repeat(4, minmax(0, 1fr)); }
  @media (width < 36rem) { grid-template-columns: repeat(2, minmax(0, 1fr)); }
}

li {
  display: grid;
  place-items: center;
  min-height: 7rem;
  margin: 0;
  color: var(--hairline);
}

li:not(:has(.member)) { border: 1px dashed; border-radius: var(--radius); }
li p { padding: 0.75rem; font-size: 0.82rem; text-align: center; color: var(--dim); }

@media (width < 36rem) {
  li:not(:has(.member, p)) { display: none; }
}

.member {
  flex-direction: column;
  width: 100%;
  height: 100%;
  padding: 0.75rem;
  font: 1.1rem var(--font-heading);
}

.member svg { width: 100%; height: auto; overflow: visible; }
