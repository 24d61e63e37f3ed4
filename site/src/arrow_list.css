.arrows { --portrait-size: 1.6rem; margin: 0.2rem 0 0.4rem; padding: 0; outline: none; list-style: none }
li { display: grid; grid-template-columns: auto auto auto 1fr auto auto; align-items: center; gap: 0 0.3rem; margin: 0; padding-top: 0.3rem; font-size: 0.9rem; line-height: 1.1; text-align: start }
li + li { border-top: 1px dashed #ffffff30 }
li b { width: 0.9rem; color: inherit }
li :global(.portrait) { border-radius: 50%; background: #fffaf0 }
li label { grid-area: 2 / 2 / auto / 5; display: flex; align-items: center; justify-self: start; gap: 0.4rem; min-height: 2rem; margin: 0; color: inherit; font-size: inherit; font-weight: inherit }
li button { grid-row: 1 / 3; grid-column: 6; color: inherit }
li button:hover { background: #ffffff1f; color: #ffd447 }
li :is(button, input):focus-visible { outline-color: #ffd447 }
li .turn { grid-column: 5 }

form { display: flex; flex-direction: row; align-items: center; gap: 0.4rem }
form button { padding-inline: 0.6rem }
select { flex: 1; width: 0; min-width: 0; color: var(--foreground) }

p { display: grid; place-content: center; min-height: 2.6em; margin: 0; color: inherit; font-size: 0.9rem; line-height: 1.3 }

/* Nine arrows are taller than a phone, so a refusal stays on the screen. */
.refusal { position: sticky; bottom: 0; background: #27493f; color: #ffd447; font-weight: 700 }
li :is(button, input), form > * { scroll-margin-bottom: 3.5rem }
