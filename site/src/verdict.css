.verdict {
  padding: 0.65rem 1rem;
  background: var(--tape);
  outline: var(--tacking);
  outline-offset: -5px;
  box-shadow: var(--lift);
  line-height: 1.3;
  text-align: center;
  rotate: -0.4deg;
  transition: background-color 0.3s;
}

strong { color: var(--wool); font-size: 1.25rem; line-height: 1.625rem; }
strong.long { display: block; font-size: 0.9rem; }

.happy { background: var(--leaf); outline-color: var(--tape); }
.happy, .happy strong { color: var(--tape); }

/* On the first line, the needle stands up to 22 units above a speech that's 660 wide. */
:global(.beside) .verdict { margin-bottom: 4.2%; }

/* Its height mustn't follow its words, or a slider below it would move while it's held. They wrap
   on a narrow cloth, which a short window has too. */
@container (width < 1152px) {
  .verdict { display: grid; align-content: center; height: 4.6rem; padding-block: 0; font-size: 0.9rem; }
  strong { font-size: 1rem; line-height: inherit; }
  strong.long { font-size: 0.8rem; line-height: 1.15; overflow-wrap: anywhere; }
}

/* Here each of its two parts may take two lines. */
@media (width < 480px) {
  .verdict { height: 6rem; }
}

/* On a phone it stays in sight, so that someone who unpicks a paragraph sees what that did. */
@media screen and (height > 600px) {
  :global(.below) .verdict { position: sticky; top: 0; z-index: 3; }
}
