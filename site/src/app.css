main {
  /* The cloth is only as wide as lets the man, the speech and the slider share one screen. */
  max-width: clamp(900px, (100dvh - 193px) * 2.03 + 48px, 1800px);
  container-type: inline-size;
  margin: 0 auto;
  padding: 0.9rem 24px 1.5rem;
  background: var(--weave), var(--linen);
  outline: 2px dashed rgb(38 59 94 / 0.4);
  outline-offset: -8px;
  box-shadow: 0 0 2rem rgb(0 0 0 / 0.5), inset 0 0 5rem rgb(130 95 40 / 0.14);
}

header {
  display: grid;
  grid-template-columns: 600fr 660fr;
  align-items: center;
}

h1 { max-width: 33rem; margin: 0.3rem 1rem 0 0; color: var(--ink); --ply: 1.6px; }
hgroup p { margin: 0; color: var(--ink); font-size: 1rem; font-style: italic; }

/* A notice takes the place of the line under the title, so that nothing moves when it goes. */
hgroup { display: grid; grid-template-columns: minmax(0, 1fr); gap: 0; }
hgroup p { grid-area: 2 / 1; }
hgroup p:has(+ [role="alert"]) { visibility: hidden; }

hgroup [role="alert"] {
  place-self: center start;
  margin-block: -0.125rem;
  padding-inline: 0.8rem;
  line-height: 1.5;
  background: var(--wool);
  outline: 1px dashed var(--tape);
  outline-offset: -3px;
  color: var(--tape);
  box-shadow: var(--lift);
}

/* These proportions are the widths in layout.stet, so that both panels are drawn to one scale. */
.panels { display: grid; }
.beside .panels { grid-template-columns: minmax(0, 600fr) minmax(0, 660fr); }

main.below { max-width: 36rem; padding-inline: 12px; outline-offset: -5px; }
.below header { display: contents; }
.below hgroup { margin-bottom: 0.6rem; }
.below hgroup p { line-height: 1.25; }
.below .panels { margin-top: 0.6rem; }

@media print {
  /* A browser shrinks this to fit the paper. */
  main.beside { min-width: 900px; }

  /* The needle is drawn from the stage, so the speech mustn't be pushed to the next sheet without
     it, whichever layout a browser prints. What's inline is moved, or cut, as one picture. */
  .panels { display: inline-grid; width: 100%; vertical-align: top; }
}

/* Chromium shrinks a page by at most a third, which isn't enough for small paper. */
@media print and (width < 600px) {
  main.beside { zoom: 0.5; }
}
