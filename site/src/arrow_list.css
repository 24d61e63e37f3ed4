.arrows { --portrait-size: 1.6rem; margin: 0.2rem 0 0.4rem; padding: 0; outline: none; list-style: none }
li { display: flex; align-items: center; gap: 0.3rem; margin: 0; font-size: 0.9rem; line-height: 1.1; text-align: start }
li + li { border-top: 1px dashed #ffffff30 }
li b { flex: none; width: 0.9rem; color: inherit }
li :global(.portrait) { border-radius: 50%; background: #fffaf0 }
li button { flex: none; color: inherit }
li button:hover { background: #ffffff1f; color: #ffd447 }
li button:focus-visible { outline-color: #ffd447 }
.turn { margin-left: auto }

form { display: flex; flex-direction: row; align-items: center; gap: 0.4rem }
form button { padding-inline: 0.6rem }
select { flex: 1; width: 0; min-width: 0; color: var(--foreground) }

p { display: grid; place-content: center; min-height: 2.6em; margin: 0; color: inherit; font-size: 0.9rem; line-height: 1.3 }
.refusal { color: #ffd447; font-weight: 700 }
