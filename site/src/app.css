.scene {
  --valley-height: clamp(150px, min(29dvh, 42vw), 380px);
  position: relative;
  isolation: isolate;
  overflow: clip;
  display: grid;
  grid-template:
    ". header header ." auto
    ". sky side ." 1fr
    ". controls side ." auto
    "valley valley valley valley" auto
    / minmax(0, 1fr) minmax(0, 66rem) 21rem minmax(0, 1fr);
  gap: 0.75rem 1.5rem;
  min-height: max(100dvh - 2.5rem, 42rem);
  background: linear-gradient(#070b1c, #101a3c 55%, #2b3f73);
}

header {
  grid-area: header;
  display: grid;
  grid-template-columns: auto 1fr auto;
  align-items: center;
  gap: 0 2rem;
  padding-top: 0.75rem;
}

h1 { margin: 0; }

/* The sky's headroom covers the header, but mustn't cover its buttons. */
header :global(button) { position: relative; z-index: 1; }

aside {
  grid-area: side;
  align-self: start;
  padding: 1rem 1.25rem;
  border: 1px solid var(--hairline);
  border-radius: 6px;
  background: var(--glass);
}

.scene > :global(.frame) { grid-area: sky; }
.scene > :global(.controls) { grid-area: controls; }
.scene > :global(.valley) { grid-area: valley; z-index: -1; }

@media (width < 56rem) {
  .scene {
    grid-template:
      ". header ." auto
      ". sky ." minmax(15rem, 38svh)
      ". controls ." auto
      "valley valley valley" auto
      "side side side" auto
      / 0 minmax(0, 1fr) 0;
    gap: 0.75rem;
    min-height: 0;
  }

  .scene.reviewing {
    grid-template-areas: ". header ." ". sky ." ". controls ." ". side ." "valley valley valley";
  }

  header { grid-template-columns: 1fr auto; gap: 0; }
  header > :global(.prompt) { grid-area: 2 / span 2; }

  .scene:not(.reviewing) aside {
    margin-top: -0.75rem;
    border: 0;
    border-radius: 0;
    background: var(--ground);
  }
}

/* A phone on its side has no room under the buttons, so the review goes beside the sky. The sky
   gives up enough height for a second row of buttons. */
@media (40rem <= width < 56rem) and (height < 35rem) {
  .scene.reviewing {
    grid-template:
      ". header header ." auto
      ". sky side ." 11.75rem
      ". controls controls ." auto
      "valley valley valley valley" auto
      / 0 minmax(0, 1fr) 19rem 0;
  }

  .reviewing > :global(.frame) { min-height: 0; }
}

/* Beside the sky, a long review scrolls by itself, and doesn't push the buttons down. */
@media (width >= 56rem) or ((width >= 40rem) and (height < 35rem)) {
  .scene { overflow-anchor: none; }

  .reviewing aside {
    position: absolute;
    inset: 0 0 auto;
    max-height: 100%;
    overflow-y: auto;
  }
}
