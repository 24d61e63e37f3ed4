.page { max-width: 78rem; margin: 0 auto; padding: 0.8rem 1.5rem }

header { --portrait-size: 3.4rem; display: flex; align-items: center; gap: 0.5rem; margin-bottom: 0.9rem }
hgroup { display: grid; gap: 0.15rem }
header hgroup { margin-right: auto }
h1 { font-size: 1.7rem; font-weight: 800; line-height: 1.1 }
h1 em { color: var(--primary-text); font-style: normal; white-space: nowrap }

main { display: grid; grid-template-columns: minmax(0, 1fr) minmax(21rem, 37%); gap: 2rem; align-items: start }
.scene, .desk { display: grid; grid-template-columns: minmax(0, 1fr); gap: 0.8rem }
.scene { gap: 0.4rem }
.scene hgroup { justify-items: center; text-align: center }
.scene h2 { font-size: 1.25rem; font-weight: 700 }
.title { white-space: pre-wrap; overflow-wrap: anywhere; unicode-bidi: isolate }
.date { margin-right: 0.2rem; padding: 0.2em 0.7em; border-radius: 1em; background: #ffd447; color: var(--ink); font-size: 0.65em; vertical-align: 0.2em }
.scene p { max-width: 38rem; color: var(--foreground); line-height: 1.3; text-wrap: balance }
.checking { --portrait-size: 6rem; grid-column: 1 / -1; display: grid; justify-items: center; gap: 1rem; padding-block: 18svh }

/* A notice may hold a whole link, and a question a title that's one long word. */
.page :global(:is(.toast, dialog.confirm p)) { overflow-wrap: anywhere }

@media (max-width: 760px) {
  .page { padding: 0.5rem 0.75rem 1.5rem }
  header { --portrait-size: 2.3rem; gap: 0.3rem; margin-bottom: 0.5rem }
  header p { display: none }
  h1 { font-size: 1rem }
  main { grid-template-columns: minmax(0, 1fr); gap: 0.6rem }
  .scene, .desk { display: contents }
  .scene h2 { font-size: 1rem }
  .scene p { font-size: 0.85rem }
}
