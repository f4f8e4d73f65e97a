/* The sliders sit in the corner of the stage that's above the graph. */
.settings {
  position: absolute;
  inset: 3.1cqw 51% auto 0;
  height: 28.93cqw;
  display: grid;
  align-content: space-between;
}

label { display: flex; flex-wrap: wrap; justify-content: space-between; gap: 0; }
label > :global(*) { font-size: 2.6cqw; white-space: nowrap; }
span { font-weight: 700; }
i { font-weight: 400; }

:global(.below) .settings { top: -2rem; height: calc(35.13cqw + 2rem); }
:global(.below) label { flex-direction: column; line-height: 1; }
:global(.below) label > :global(*) { font-size: 3.4cqw; }
