.loops, .sheen { fill: none; stroke-linecap: round; }

/* The ends of each stroke are tucked behind the rows next to it, which makes the loops plump. */
.loops {
  stroke: #b92531;
  stroke-width: var(--ply);
  stroke-dasharray: calc(var(--ply) * 2.1) 99px;
  stroke-dashoffset: calc(var(--ply) * -0.5);
}

.sheen {
  stroke: rgb(255 170 150 / 0.45);
  stroke-width: calc(var(--ply) * 0.32);
  stroke-dasharray: calc(var(--ply) * 1.1) 99px;
  stroke-dashoffset: calc(var(--ply) * -1);
}
