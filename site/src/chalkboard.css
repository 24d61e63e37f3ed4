.chalkboard {
  padding: 0.6rem 0.8rem;
  border: 9px solid #c08f58;
  border-radius: 14px;
  background: radial-gradient(ellipse at 30% 25%, #ffffff17, transparent 60%), #27493f;
  box-shadow: 0 0 0 3px var(--ink), inset 0 0 14px #0007;
  color: #f4f1e6;
  text-align: center;
}

h2 { margin: 0; font: 600 1.05rem var(--font-hand); color: inherit }
p { display: grid; place-content: center; min-height: 2.6em; margin: 0; font-size: 0.9rem; line-height: 1.3 }
.advice { color: #ffd447; font-weight: 700 }
svg { display: block; width: 100%; touch-action: manipulation; user-select: none }

.arrow { cursor: pointer; outline: none; -webkit-tap-highlight-color: transparent }
.arrow[aria-disabled="true"] { cursor: default; opacity: 0.5 }
.arrow.suggested { color: #ffd447; filter: drop-shadow(0 0 8px #ffd447) }
.target { fill: transparent }
.needle { fill: currentColor; stroke: currentColor; stroke-width: 5; stroke-linecap: round; stroke-linejoin: round }
.needle.flipped { transform: rotate(180deg) }
.pivot { fill: currentColor; stroke: #27493f; stroke-width: 3 }
text { fill: #27493f; font-size: 13px; font-weight: 800; text-anchor: middle }
.numeral { fill: currentColor; font-size: 16px; opacity: 0.75 }
.divider { stroke: #ffffff50; stroke-width: 2; stroke-dasharray: 6 8 }
.pairs .numeral { font-size: 20px; opacity: 1 }

.arrow:focus-visible .target { stroke: #ffd447; stroke-width: 2 }

@media (hover: hover) {
  .arrow:hover { color: #ffd447 }
  .arrow:hover .target { fill: #ffffff14 }
}

@media (prefers-reduced-motion: no-preference) {
  .needle { transition: transform 0.35s cubic-bezier(0.3, 1.4, 0.6, 1) }
}

@media (max-width: 760px) {
  .chalkboard { padding: 0.3rem; border-width: 6px }
  h2 { font-size: 0.9rem }
  svg:not(.pairs) { max-height: max(24svh, 170px) }
}
