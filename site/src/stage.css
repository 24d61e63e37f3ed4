.stage { display: block; width: 100%; max-height: max(100svh - 17rem, 20rem); user-select: none }

@media (max-width: 760px) {
  .stage { max-height: max(37svh, 15rem) }
}

.burst {
  stroke: var(--ink);
  stroke-width: 7;
  stroke-linejoin: round;
  paint-order: stroke;
  font-size: 28px;
  font-weight: 900;
  text-anchor: middle;
  text-transform: uppercase;
}

.burst.pop { fill: #9fe3ff; translate: -16px -58px; rotate: -10deg }
.burst.gulp { fill: #ffd447; translate: 8px -34px; rotate: 7deg }
.confetti { opacity: 0 }

@media (prefers-reduced-motion: no-preference) {
  .burst { animation: burst 0.9s ease-out both }
  .confetti { animation: confetti 0.9s 0.5s ease-out }
}

@keyframes burst {
  0% { scale: 0.2 }
  18% { scale: 1.2 }
  30%, 75% { scale: 1; opacity: 1 }
  100% { opacity: 0 }
}

@keyframes confetti {
  0%, 70% { opacity: 1 }
  100% { transform: translateX(140px) rotate(200deg) }
}
