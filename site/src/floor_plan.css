.plan { display: grid; gap: 0.3rem }
.tray { --portrait-size: 2.2rem; display: grid; grid-template-columns: repeat(8, minmax(0, 1fr)); gap: 0.3rem }

.tray button {
  display: grid;
  align-content: start;
  justify-content: center;
  justify-items: center;
  gap: 0;
  padding: 0.25rem 0;
  border: 2px solid var(--border);
  border-radius: 10px;
  background: light-dark(#fffaf0, #ffffff0a);
  font-size: 0.75rem;
  line-height: 1.15;
}

.tray button:hover { border-color: var(--button-edge) }
.tray .absent { border-style: dashed; background: none }
.tray .absent :global(svg) { opacity: 0.45 }
.tray .waiting { border-color: var(--primary-text); color: var(--primary-text) }
.tray [aria-pressed="true"] { border-color: var(--button-edge); background: light-dark(#ffefb3, #ffd44726) }
.tray small { padding-inline: 0.15rem; color: inherit; font-size: inherit; text-align: center; white-space: normal }

.prompt { display: flex; align-items: center; justify-content: center; gap: 0.6rem; min-height: 2.6rem }
.prompt p { margin: 0; color: var(--foreground); line-height: 1.2 }
.prompt .refusal { color: var(--primary-text); font-weight: 700 }

.floor-plan { display: block; width: 100%; max-height: max(100svh - 17rem, 20rem); touch-action: manipulation; user-select: none }
.tile { fill: transparent; stroke-width: 5; cursor: pointer; outline: none; -webkit-tap-highlight-color: transparent }
.tile.free { fill: #ffffff59; stroke: #fff; stroke-dasharray: 8 8; stroke-width: 3 }
.tile.held { stroke: #d9a000; stroke-width: 7 }
.tile:focus-visible { stroke: var(--ink); stroke-dasharray: none; stroke-width: 6 }

@media (hover: hover) {
  .tile:hover { fill: #ffd44759 }
}

@media (max-width: 1000px) {
  .tray { --portrait-size: 1.7rem; grid-template-columns: repeat(4, minmax(0, 1fr)) }
}
