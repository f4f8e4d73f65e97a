form {
  display: grid;
  grid-template-columns: minmax(0, 1fr);
  gap: 0.5rem;
  margin: 0.4rem 0 0.8rem;
  padding: 0.9rem 1rem 1rem;
  background: var(--tape);
  outline: var(--tacking);
  outline-offset: -5px;
  box-shadow: var(--lift);
}

label { gap: 0.1rem; font-weight: 700; }

input, textarea {
  border: 1px dashed var(--ink);
  background: var(--weave), var(--linen);
  color: var(--ink);
  font-weight: 400;
}

textarea { max-height: 7.5rem; }
[aria-invalid="true"] { border-color: var(--wool); }

/* It keeps its line while it's empty, so that the buttons don't move. */
.cost { min-height: 1lh; font-style: italic; }
.refusal { color: var(--wool); font-weight: 700; overflow-wrap: anywhere; }

p, footer { margin: 0; }
footer { padding: 0; border: 0; }
