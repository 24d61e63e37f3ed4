.note {
  position: relative;
  margin-top: 0.4rem;
  padding-block: 0.8rem 0.6rem;
  background: linear-gradient(90deg, transparent 2rem, #f2a5a5 2rem 2.1rem, transparent 2.1rem), #fffef8;
  box-shadow: 0 1px 2px #35263b40, 0 6px 14px #35263b26;
  color: #27408f;
  font: 0.95rem / 1.5rem var(--font-hand);
  rotate: -0.6deg;
}

/* A strip of tape holds it up. */
.note::before {
  content: "";
  position: absolute;
  inset: -0.55rem 38% auto;
  height: 1.2rem;
  background: #ffd447a0;
  rotate: 2deg;
}

/* A reversed column stays scrolled to its end as the story grows. */
.scroller { display: flex; flex-direction: column-reverse; max-height: calc(var(--note-lines, 9) * 1.5rem); overflow-y: auto }

.lines {
  flex: none;
  min-height: 6rem;
  padding-inline: 2.7rem 1rem;
  background: linear-gradient(transparent calc(1.5rem - 1px), #c5d9f5 0) 0 0 / 100% 1.5rem;
}

p { margin: 0; color: inherit }
