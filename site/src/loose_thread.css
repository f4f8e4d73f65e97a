svg {
  position: absolute;
  inset: 0;
  z-index: 2;
  width: 100%;
  overflow: visible;
  pointer-events: none;
  --ply: 1.5px;

  /* In a layer of its own, it can move without the speech under it being painted again. */
  will-change: transform;
}

.steel { fill: #c9d0d8; stroke: #4b5563; stroke-width: 0.8; stroke-linejoin: round; }
.eye { stroke: #4b5563; stroke-width: 1.3; stroke-linecap: round; }
