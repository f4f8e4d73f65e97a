.speech { position: relative; align-self: start; container-type: inline-size; }

.pencil {
  fill: none;
  stroke: #66748a;
  stroke-width: 1;
  stroke-linecap: round;
}

.underline { stroke: var(--gold); stroke-width: 2; stroke-linecap: round; stroke-dasharray: 5 5; }

/* An unpicked word leaves a hole where each of its stitches began. */
.unpicked {
  stroke: rgb(110 80 40 / 0.5);
  stroke-width: 1.3;
  stroke-linecap: round;
  stroke-dasharray: 0 99;
}

button { gap: 0.3em; min-height: 2rem; padding: 0 0.7em; font-size: 2.4cqw; }

.scissors, .alterations { position: absolute; translate: 0 -50%; }
.scissors { right: 0; width: 14cqw; padding: 0; }
.alterations { left: 1.5%; display: flex; gap: 0.6rem; }

:global(.below) .pencil { stroke-width: 1.4; }
:global(.below) button { min-height: 8.5cqw; font-size: 0.85rem; }
:global(.below) :is(.scissors, .mover) { width: 11cqw; padding: 0; font-size: 1rem; }
:global(.below) :is(.scissors, .mover) span { display: none; }

/* The row ends where the lines do, short of the scissors. In a wide font, the arrows give way. */
:global(.below) .alterations { max-width: 86%; gap: 1.7cqw; }
