// The panel that has the man in it.
import ./bearing
import ./cloth
import ./graph { Graph }
import ./knitwear { Knitwear, Pinholes }
import ./layout { ankles, stage_width }
import ./loose_thread { LooseThread }
import ./man { Man }
import ./playback
import ./scenery { Cat, Lectern }
import ./settings { Settings }
import ./trousers { waist }

pub view Stage() {
  <section class="stage" aria-label="The stage">
    <Settings/>
    <svg
      viewBox="0 0 {stage_width} {cloth.stage_bottom}"
      role="img"
      aria-label={bearing.describe(playback.scene)}
    >
      <g transform="translate({ankles.svg()})">
        <Pinholes/>
        <Lectern/>
        <Cat gaze={F64(playback.hem_height) / F64(waist)}/>
        <Man mood={playback.mood} is_mouth_open={bearing.is_mouth_open(playback.scene)}>
          <Knitwear/>
        </Man>
      </g>
    </svg>
    <Graph/>
    <LooseThread/>
  </section>
}
