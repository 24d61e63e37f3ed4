.controls { container-type: inline-size; display: flex; flex-wrap: wrap; align-items: center; gap: 0.4rem }
.tally { display: grid; margin: 0 auto 0 0; line-height: 1.2 }
.tally strong { font-size: 1.15rem }
.tally.over strong { color: var(--primary-text) }
button:not(.icon) { padding-inline: 0.6rem }
.extras :global(button) { flex: 1 1 auto; padding-inline: 0.4rem }

/* Where it's tight, a button that has a word does without its icon. */
@container (max-width: 24rem) {
  button:not(.icon) :global(svg), .extras :global(svg) { display: none }
}
