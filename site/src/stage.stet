// The panel that has the man in it.
import ./knitwear { Knitwear, Pinholes }
import ./layout { ankles, stage_height, stage_width }
import ./settings { Settings }

pub view Stage() {
  <section class="stage" aria-label="The stage">
    <Settings/>
    <svg viewBox="0 0 {stage_width} {stage_height}" role="img" aria-label="The speaker">
      <g transform="translate({ankles.svg()})">
        <Pinholes/>
        <Knitwear/>
      </g>
    </svg>
  </section>
}
