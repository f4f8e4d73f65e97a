/* The sliders sit in the corner of the stage that's above the graph. */
.settings {
  position: absolute;
  inset: 3% 51% 69% 0;
  display: grid;
  align-content: space-between;
}

label { display: flex; flex-wrap: wrap; justify-content: space-between; gap: 0; }
label > * { font-size: 2.6cqw; white-space: nowrap; }
span { font-weight: 700; }
i { font-weight: 400; }

@media (width < 900px) {
  .settings { inset: -2rem 51% 66% 0; }
  label { flex-direction: column; line-height: 1; }
  label > * { font-size: 3.4cqw; }
}
