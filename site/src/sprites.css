.sprite { stroke: var(--ink); stroke-width: 3; stroke-linecap: round; stroke-linejoin: round }
.ink { fill: var(--ink); stroke: none }
.portrait { width: var(--portrait-size, 2rem); height: var(--portrait-size, 2rem); flex: none }

@media (prefers-reduced-motion: no-preference) {
  .jaws { animation: chomp 0.9s ease-in-out infinite }
  .scared { animation: tremble 1.8s linear infinite }
}

@keyframes chomp {
  0%, 60%, 100% { transform: scaleY(1) }
  80% { transform: scaleY(0.35) }
}

@keyframes tremble {
  0%, 25%, 100% { transform: none }
  5%, 15% { transform: rotate(-2.5deg) }
  10%, 20% { transform: rotate(2.5deg) }
}
