@import "stet/look";

@palette { color: #a8232d; gray: warm }

:root {
  --wool: #ab1f2b;
  --linen: #f1e8d4;
  --ply: 1.8px;
  background: var(--linen);
}

svg { overflow: visible; }

.wool { color: var(--wool); }
