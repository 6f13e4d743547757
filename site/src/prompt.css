/* There's always room for two lines, so the sky doesn't move under the pen when the words change. */
.prompt {
  height: 2lh;
  margin: 0;
  align-content: center;
  font: italic clamp(1.05rem, 2vw, 1.25rem) / 1.2 var(--font-heading);
  color: var(--moonlight);
}

.motto {
  font: clamp(1.4rem, 3vw, 2.3rem) / 1.2 var(--font-heading);
}

.motto em { display: block; color: var(--firelight); }
.hint { color: var(--dim); line-height: 1.7; }

button {
  min-height: 3.25rem;
  padding-inline: 2rem;
  border-radius: 2rem;
  font-size: 1.1rem;
  box-shadow: 0 0 2.5rem rgb(255 196 107 / 0.3);
  pointer-events: auto;
}
