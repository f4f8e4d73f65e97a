/* A caller chooses a thread's color with `color`, and its thickness with `--ply`. */
path {
  fill: none;
  stroke-linecap: round;
  stroke-linejoin: round;
}

.shadow {
  stroke: rgb(50 20 10 / 0.3);
  stroke-width: calc(var(--ply) + 0.3px);
  transform: translate(0.4px, 0.7px);
}

.strand {
  stroke: currentColor;
  stroke-width: var(--ply);
}

/* A dash pattern starts again with each stitch of a path, so each one catches the light. */
.sheen {
  stroke: rgb(255 225 200 / 0.42);
  stroke-width: calc(var(--ply) * 0.36);
  stroke-dasharray: 1.2 4;
  stroke-dashoffset: -1.2;
  transform: translate(-0.2px, -0.2px);
}

.backstitch { stroke-width: 1.7; stroke-dasharray: 3.4 1.9; }

.upright { fill: url(#upright); }
.level { fill: url(#level); }
.rising { fill: url(#rising); }
.falling { fill: url(#falling); }

.ring { fill: rgb(240 190 70 / 0.18); stroke: var(--gold); stroke-width: 1.7; stroke-dasharray: 3.5 2; }
.bead { fill: var(--wool); stroke: #5f0f18; }
.twist { stroke: #f0a39a; stroke-width: 0.9; }
