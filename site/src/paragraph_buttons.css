/* These are placed and sized in the speech's panel, which is their container. */
button { gap: 0.3em; min-height: 2rem; padding: 0 0.7em; font-size: 2.4cqw; }

.scissors, .alterations { position: absolute; translate: 0 -50%; }
.scissors { right: 0; width: 14cqw; padding: 0; }
.alterations { left: 1.5%; display: flex; gap: 0.6rem; }

:global(.below) button { min-height: 8.5cqw; font-size: 0.85rem; }
:global(.below) :is(.scissors, .mover) { width: 11cqw; padding: 0; font-size: 1rem; }
:global(.below) :is(.scissors, .mover) span { display: none; }

/* The row ends where the lines do, short of the scissors. In a wide font, the arrows give way. */
:global(.below) .alterations { max-width: 86%; gap: 1.7cqw; }
