.speech { position: relative; align-self: start; container-type: inline-size; }

.pencil {
  fill: none;
  stroke: #66748a;
  stroke-width: 1;
  stroke-linecap: round;
}

.underline { stroke: var(--gold); stroke-width: 2; stroke-linecap: round; stroke-dasharray: 5 5; }

/* An unpicked word leaves a hole where each of its stitches began. */
.unpicked {
  stroke: rgb(110 80 40 / 0.5);
  stroke-width: 1.3;
  stroke-linecap: round;
  stroke-dasharray: 0 99;
}

:global(.below) .pencil { stroke-width: 1.4; }
