.bar {
  position: sticky;
  bottom: 0;
  z-index: 3;
  display: flex;
  flex-wrap: wrap;
  align-items: center;
  gap: 0 2rem;
  padding: 0.45rem 1rem;
  background: var(--tape);
  outline: var(--tacking);
  outline-offset: -4px;
  box-shadow: var(--lift);
}

button { width: 9.5rem; padding-inline: 0; background: var(--ink); border-color: var(--ink); }
button:hover { background: #38548a; }

label { flex: 1; gap: 0; }

.account {
  display: flex;
  align-items: center;
  gap: 0.75rem;
  font-size: 0.85rem;
  line-height: 1.2;
  text-align: center;
}

.account b { display: block; color: var(--wool); font-size: 1.25rem; }
.equals { font-size: 1.25rem; }

:global(.below) .bar { column-gap: 0.7rem; padding-inline: 0.7rem; }
:global(.below) button { width: 7.6rem; }
:global(.below) :is(button, label) { font-size: 0.85rem; }
:global(.below) .account { flex-basis: 100%; justify-content: center; gap: 0.4rem; font-size: 0.8rem; }
:global(.below) .account :is(b, .equals) { display: inline; font-size: inherit; }

@media print {
  .bar { position: static; }
}
