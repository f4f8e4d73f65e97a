.invitation { grid-column: -2; min-width: 0; padding: 0 0 4px 1.5%; }
.tags { display: flex; flex-wrap: wrap; align-items: center; gap: 0.2rem 0.6rem; }

button { gap: 0.35em; min-height: 2rem; padding: 0 0.7rem; font-size: 0.9rem; }
p { font-size: 0.9rem; font-style: italic; line-height: 1.25; }
#full { margin-block: 0.3rem; }

/* Beside him, the buttons tuck under the last line, so that the page still fits above the bar. */
:global(.beside) .invitation { position: relative; margin-top: -1.6%; }
:global(.beside) button { min-height: 1.5rem; }
