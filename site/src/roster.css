.roster {
  --portrait-size: 1.6rem;
  display: grid;
  grid-template-columns: repeat(auto-fit, minmax(17rem, 1fr));
  gap: 0.1rem 0.5rem;
  width: min(100%, 37rem);
  margin: 0 auto;
  padding: 0;
  list-style: none;
  font-size: 0.875rem;
}

li { display: flex; align-items: center; gap: 0.4rem; margin: 0 }

@media (max-width: 760px) {
  .roster { order: 1 }
}
