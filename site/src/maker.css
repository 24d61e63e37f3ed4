.tools { display: flex; flex-wrap: wrap; align-items: center; gap: 0.4rem }
.tools button:not(.icon) { padding-inline: 0.5rem }
.tools .end { margin-left: auto }

.title { gap: 0; margin-bottom: -0.7rem }
.title small { min-height: 1.3em; color: var(--primary-text); font-weight: 700; line-height: 1.3 }

.homes { display: grid; grid-template-columns: repeat(6, minmax(0, 1fr)); gap: 0.2rem }
.homes svg { width: 100%; height: auto; aspect-ratio: 1 }

.homes button {
  display: grid;
  grid-template-columns: minmax(0, 1fr);
  align-content: start;
  gap: 0.1rem;
  padding: 0.15rem 0;
  border: 2px solid transparent;
  border-radius: 10px;
  font-size: 0.7rem;
  line-height: 1.1;
  text-align: center;
  white-space: normal;
}

.homes button:hover { border-color: var(--border) }
.homes button[aria-pressed="true"] { border-color: var(--button-edge); background: light-dark(#ffefb3, #ffd44726) }
