.speech { position: relative; }

.pencil {
  fill: none;
  stroke: #66748a;
  stroke-width: 1;
  stroke-linecap: round;
}
