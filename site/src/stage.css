.stage { position: relative; align-self: start; container-type: inline-size; }

/* The sliders need more room than their corner has on a small screen. */
:global(.below) .stage { margin-top: 2.2rem; }
