.verdict { --note-lines: 12; width: min(34rem, 100vw - 1.5rem); max-width: none }
.marking { display: flex; align-items: center; justify-content: space-between; gap: 1rem; margin-bottom: 1.2rem }
h2 { font: 800 1.8rem var(--font-heading) }
.remark { color: var(--primary-text); font-family: var(--font-hand) }
.verdict :global(.extras) { margin-top: 1.2rem }
footer { display: flex; flex-wrap: wrap; justify-content: end; gap: 0.5rem; margin-top: 1.2rem }

.grade {
  display: grid;
  flex: none;
  place-content: center;
  width: 5.5rem;
  height: 5.5rem;
  border: 4px solid;
  border-radius: 52% 48% 55% 45% / 47% 55% 45% 53%;
  color: var(--primary-text);
  font: 800 2.3rem var(--font-hand);
  rotate: -10deg;
}

@media (max-width: 440px) {
  footer button { flex: 1 }
  footer .ghost { flex-basis: 100% }
}

@media (prefers-reduced-motion: no-preference) {
  .grade { animation: stamp 0.35s 0.15s ease-in both }
}

@keyframes stamp {
  from { scale: 1.4; opacity: 0 }
}
