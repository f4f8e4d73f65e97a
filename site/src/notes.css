.notes {
  display: grid;
  grid-template-columns: repeat(auto-fit, minmax(16rem, 1fr));
  gap: 1.2rem 2.5rem;
  padding: 1.8rem 1rem 0.6rem;
}

h2 { margin: 0 0 0.3rem; font-size: 1.15rem; font-style: italic; }
b { color: var(--wool); white-space: nowrap; }
