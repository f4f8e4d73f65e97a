.speech { position: relative; }

.pencil {
  fill: none;
  stroke: #66748a;
  stroke-width: 1;
  stroke-linecap: round;
}

.underline { stroke: var(--gold); stroke-width: 2; stroke-linecap: round; stroke-dasharray: 5 5; }
