.songs {
  position: absolute;
  inset: 0;
  display: grid;
  grid-template-columns: repeat(4, minmax(0, 1fr));
  grid-auto-rows: minmax(0, 1fr);
  gap: 1.5rem;
  margin: 0;
  padding: 1.5rem;
  list-style: none;

  @media (width < 40rem) {
    grid-template-columns: repeat(2, minmax(0, 1fr));
    gap: 0.4rem 1rem;
    padding: 0.6rem 1rem;
  }
}

li { display: grid; grid-template: minmax(0, 1fr) auto / minmax(0, 1fr); margin: 0; }
svg { width: 100%; height: 100%; overflow: visible; }
.name { font: clamp(0.85rem, 2vw, 1.15rem) / 1.2 var(--font-heading); text-align: center; }
