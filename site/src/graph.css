/* The graph's view box is the bottom left corner of the stage's. */
svg[role="img"] {
  position: absolute;
  bottom: 0;
  left: 0;
  width: calc(100% * 340 / 600);
  cursor: ew-resize;
  touch-action: pan-y pinch-zoom;
  user-select: none;
}

text { fill: currentColor; font-style: italic; }
path { fill: none; stroke: currentColor; stroke-linecap: round; }

.heading { font-size: 15.6px; font-style: normal; font-weight: 700; }

.band rect { fill: rgb(38 59 94 / 0.03); }
.band:nth-child(even) rect { fill: rgb(38 59 94 / 0.1); }
.tie { stroke-width: 1.1; opacity: 0.7; }
.band text { text-anchor: end; }
.band[data-topic="mother"] rect { fill: rgb(229 120 138 / 0.28); }
.band[data-topic="mother"] text { fill: var(--wool); font-weight: 700; }

.axis { stroke-width: 2; stroke-dasharray: 6 3.5; }
.rule { stroke-dasharray: 2 5; opacity: 0.5; }

.comparison path { stroke-width: 1.8; stroke-dasharray: 6 8; }
[data-style="drainpipes"] { color: #34678f; }
[data-style="drainpipes"] text { text-anchor: end; translate: -9px -3px; }
[data-style="flares"], .purchase { color: var(--leaf); }
[data-style="flares"] text { translate: -3px 22px; }
.purchase path { stroke-width: 1.8; stroke-dasharray: 5 2.5; }

.pencil { stroke: var(--wool); stroke-width: 1.3; opacity: 0.75; }
.darning { fill: url(#rising); opacity: 0.3; }
.rise { --ply: 3.8px; stroke-dasharray: 7.5 7; }
.level { stroke: var(--gold); stroke-width: 1.7; stroke-dasharray: 5 4; }

:global(.below) .heading { display: none; }
