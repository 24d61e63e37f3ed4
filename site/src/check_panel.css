.checker {
  display: grid;
  grid-template-columns: minmax(0, 1fr) auto;
  align-items: center;
  gap: 0.5rem;
  padding: 0.6rem 0.7rem 0.7rem;
  border: 2px solid var(--border);
  border-radius: 12px;
  background: light-dark(#fffaf0, #ffffff0a);
}

.finding { margin: 0; color: var(--foreground); font-weight: 700; line-height: 1.1 }
.uses { grid-column: 1 / -1; display: flex; flex-wrap: wrap; gap: 0.4rem }
.uses :global(button) { flex: 1 1 auto; padding-inline: 0.4rem }
