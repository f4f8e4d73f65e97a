@import "stet/look";

@palette { color: #a8232d; gray: warm }

:root {
  --wool: #ab1f2b;
  --ink: #263b5e;
  --gold: #c08a1e;
  --leaf: #35693f;
  --linen: #f1e8d4;
  --tape: #fcf8ee;
  --weave:
    repeating-linear-gradient(0deg, rgb(120 90 40 / 0.05) 0 1px, transparent 1px 3px),
    repeating-linear-gradient(90deg, rgb(120 90 40 / 0.05) 0 1px, transparent 1px 3px),
    repeating-linear-gradient(0deg, rgb(255 255 255 / 0.16) 0 1px, transparent 1px 11px),
    repeating-linear-gradient(90deg, rgb(255 255 255 / 0.16) 0 1px, transparent 1px 13px);
  --tacking: 1px dashed rgb(38 59 94 / 0.45);
  --lift: 0 1px 3px rgb(60 40 10 / 0.35);
  --ply: 1.8px;
  --radius: 3px;
  --font-size: 16px;
  --font-sans: "Iowan Old Style", "Palatino Linotype", Palatino, "Liberation Serif", serif;
}

/* This keeps a focused control clear of the labels that stick to the window's edges. */
.panels :is(button, input, textarea, form) { scroll-margin-block: 7.5rem 6.5rem; }

/* In a short window the verdict doesn't stick, and a tall field needs the room. */
@media (height <= 600px) {
  .panels textarea { scroll-margin-top: 2rem; }
}

body { min-height: 100dvh; background: #22304a; }
main { color: var(--ink); }

svg[role="img"] { display: block; width: 100%; overflow: visible; }

.wool { color: var(--wool); }

/* A button is a piece of tape that's tacked to the cloth. */
.sewn { border: var(--tacking); background: var(--tape); color: var(--ink); box-shadow: var(--lift); }
.sewn:hover:where(:enabled) { background: #f6dfa4; }
.sewn.inked { border-color: var(--tape); background: var(--ink); color: var(--tape); }

.pinholes {
  fill: none;
  stroke: rgb(110 80 40 / 0.55);
  stroke-width: 1.4;
  stroke-linecap: round;
  stroke-dasharray: 0 6;
}

/* A slider is a shirt button on a line of stitches, which are filled in as far as `--filled`. */
input[type="range"] {
  --button:
    radial-gradient(circle at 37% 37%, #4a3210 1.4px, transparent 2px),
    radial-gradient(circle at 63% 37%, #4a3210 1.4px, transparent 2px),
    radial-gradient(circle at 37% 63%, #4a3210 1.4px, transparent 2px),
    radial-gradient(circle at 63% 63%, #4a3210 1.4px, transparent 2px),
    radial-gradient(circle, #e9bf62 7px, #a8751a 8.5px, #e2b14c 10px, #8f6212);
  appearance: none;
  width: 100%;
  height: 26px;
  min-height: 0;
  margin: 0;
  background:
    repeating-linear-gradient(120deg, var(--ink) 0 4px, #7488ac 5px 6px) 0 50% / var(--filled) 4px no-repeat,
    repeating-linear-gradient(90deg, #7d8a9c 0 6px, transparent 6px 10px) 0 50% / 100% 2px no-repeat;
  overflow: visible;
  cursor: grab;
}

input[type="range"]::-webkit-slider-runnable-track { height: 24px; background: none; }
input[type="range"]::-moz-range-track { background: none; }
input[type="range"]::-moz-range-progress { background: none; }

input[type="range"]::-webkit-slider-thumb {
  appearance: none;
  margin: 0;
  border: 0;
  width: 24px;
  height: 24px;
  border-radius: 50%;
  background: var(--button);
  box-shadow: var(--lift);
}

input[type="range"]::-moz-range-thumb {
  width: 24px;
  height: 24px;
  border: 0;
  border-radius: 50%;
  background: var(--button);
  box-shadow: var(--lift);
}

/* Forced colours leave out gradients and shadows, which are all that a slider is made of. */
@media (forced-colors: active) {
  input[type="range"]::-webkit-slider-runnable-track { height: 4px; background: CanvasText; }
  input[type="range"]::-moz-range-track { height: 4px; background: CanvasText; }

  input[type="range"]::-webkit-slider-thumb { margin-top: -10px; background: Highlight; }
  input[type="range"]::-moz-range-thumb { background: Highlight; }
}
