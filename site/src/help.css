.help { width: min(42rem, 100vw - 1.5rem); max-width: none; line-height: 1.4 }
header { display: flex; align-items: start; justify-content: space-between }
h2 { font: 800 1.5rem var(--font-heading) }
h3 { margin: 1rem 0 0; font-size: 1rem }
p, ol { margin: 0.5rem 0 0 }

.lineup { --portrait-size: 2.6rem; display: flex; flex-wrap: wrap; gap: 0.3rem; margin: 0.3rem 0 0; padding: 0 }
.lineup li { display: grid; justify-items: center; width: 4.3rem; margin: 0; font-size: 0.8rem }
