.prompt {
  font: italic 1.25rem / 1.3 var(--font-heading);
  color: var(--moonlight);
}

.motto {
  font: clamp(1.4rem, 3vw, 2.3rem) / 1.2 var(--font-heading);
}

.motto em { display: block; color: var(--firelight); }
.hint { color: var(--dim); line-height: 1.7; }

button {
  min-height: 3.25rem;
  padding-inline: 2rem;
  border-radius: 2rem;
  font-size: 1.1rem;
  box-shadow: 0 0 2.5rem rgb(255 196 107 / 0.3);
  pointer-events: auto;
}

/* There's always room for two lines, so the sky doesn't move under a finger when the words change. */
@media (width < 56rem) {
  .prompt { height: 2lh; align-content: center; font-size: 1.1rem; }
}
