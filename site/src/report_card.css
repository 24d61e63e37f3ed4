.report { width: min(62rem, 100vw - 1.5rem); max-width: none }
header { display: flex; align-items: start; justify-content: space-between }
.more { display: flex; flex-wrap: wrap; align-items: center; gap: 0.5rem 1rem; margin-top: 0.6rem }
.more p { margin: 0 auto 0 0 }
h2 { font: 800 1.5rem var(--font-heading) }
h3 { margin: 0.9rem 0 0; font-size: 0.95rem }
.week { display: grid; grid-template-columns: repeat(auto-fit, minmax(9.2rem, 1fr)); gap: 0.5rem; margin-top: 0.3rem }

.assignment {
  position: relative;
  display: grid;
  grid-template: auto 1fr auto auto / 1fr;
  gap: 0.2rem;
  align-items: start;
  padding: 0.55rem 0.7rem;
  border: 2px solid var(--border);
  border-radius: 10px;
  background: light-dark(#fffaf0, #ffffff0a);
  line-height: 1.2;
  text-align: start;
  white-space: normal;
}

.assignment:hover { border-color: var(--button-edge) }
.assignment[aria-current="true"] { border-color: var(--button-edge); background: light-dark(#ffefb3, #ffd44726) }
.assignment small { color: var(--muted-foreground) }
.assignment strong { white-space: pre-wrap; overflow-wrap: anywhere }
.cast { --portrait-size: 1.25rem; display: flex; flex-wrap: wrap }
.mark { position: absolute; inset: 0.15rem 0.5rem auto auto; color: var(--primary-text); font: 800 1.3rem var(--font-hand); rotate: -10deg }

.mine { grid-template-columns: repeat(auto-fill, minmax(11rem, 1fr)); outline: none }
.mine p { grid-column: 1 / -1; margin: 0; color: var(--muted-foreground) }
.kept { position: relative; display: grid }
.kept .cast { padding-right: 1.4rem }
.delete { position: absolute; inset: auto 0.15rem 0.15rem auto }

@media (max-width: 760px) {
  .more { column-gap: 0.5rem }
  .more button { flex: auto; padding-inline: 0.4rem; font-size: 0.875rem }
}
