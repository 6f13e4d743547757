@import "stet/look";

@palette { color: #ffc46b; gray: cool }

/* The wolf is always moonlight, and the listener is always firelight. */
:root {
  --moonlight: #bfe0ff;
  --firelight: #ffc46b;
  --good: #8fe3b4;
  --bad: #ff9a9a;
  --dim: #a5b1d3;
  --hairline: rgb(170 195 255 / 0.16);
  --glass: rgb(7 11 28 / 0.5);
  --ground: #04060f;
  --radius: 12px;
  --font-heading: "Iowan Old Style", "Palatino Linotype", Palatino, Georgia, "Liberation Serif", serif;
}

html.dark {
  --background: var(--ground);
  --foreground: #eef2ff;
  --card: #111a38;
  --popover: #111a38;
}

h1, h2 {
  font-family: var(--font-heading);
  font-weight: 400;
  letter-spacing: 0.01em;
}

button:not(.primary, .ghost, .plain, .danger) {
  background: rgb(150 180 255 / 0.14);

  &:hover:enabled { background: rgb(150 180 255 / 0.24); }
}

button.ghost:hover:enabled { background: rgb(150 180 255 / 0.12); }
