.scene {
  --valley-height: clamp(150px, min(31dvh, 42vw), 380px);
  position: relative;
  isolation: isolate;
  overflow: clip;
  background: linear-gradient(#070b1c, #101a3c 55%, #2b3f73);
}
