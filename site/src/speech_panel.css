.speech { position: relative; align-self: start; container-type: inline-size; }

.pencil {
  fill: none;
  stroke: #66748a;
  stroke-width: 1;
  stroke-linecap: round;
}

.underline { stroke: var(--gold); stroke-width: 2; stroke-linecap: round; stroke-dasharray: 5 5; }

/* An unpicked word leaves a hole where each of its stitches began. */
.unpicked {
  stroke: rgb(110 80 40 / 0.5);
  stroke-width: 1.3;
  stroke-linecap: round;
  stroke-dasharray: 0 99;
}

button {
  position: absolute;
  right: 0;
  gap: 0.3em;
  width: 14cqw;
  min-height: 2rem;
  padding: 0;
  font-size: 2.4cqw;
  translate: 0 -50%;
}

@media (width < 900px) {
  .pencil { stroke-width: 1.4; }
  button { width: 11cqw; min-height: 8.5cqw; font-size: 1rem; }
  button span { display: none; }
}
