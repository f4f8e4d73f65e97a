// The needle, and the thread on its way there from the hem. This is drawn over the stage, and
// reaches out of it to the speech.
import ./cloth
import ./geometry { Point, cut_to, line_through, point, to_units }
import ./knitting
import ./layout { ankles, stage_height, stage_width }
import ./needlework { Thread }
import ./playback
import ./sampler

const needle_eye = point(17.0, -29.0)

// How far across a slack thread is pulled down.
const usual_belly = 0.45

// On its way to a speech that's below him, the thread has to drop under the graph's names.
live is_passing_low_names = cloth.panel == :below and cloth.stage_bottom > stage_height

live hem_end = knitting.loose_end(sampler.pattern, playback.scene).map(end => ankles + end)

live needle_tip = playback.scene.needle.map(
  place => cloth.panel.seen_from_stage(cloth.point_in_speech(place), cloth.stage_bottom)
)

pub view LooseThread() {
  <svg viewBox="0 0 {stage_width} {stage_height}" aria-hidden="true">
    if @needle_tip is some(tip) {
      <g class="needle" transform="translate({tip.svg()})">
        <path class="steel" d="M0 0L16.5-33Q23-39 20.5-30.5Z"/>
        <path class="eye" d="M16-27.5l2.8-4.8"/>
      </g>
    }
    if @hem_end is some(start) {
      bends = match @needle_tip {
        some(tip) => slack(
          start,
          tip + needle_eye,
          belly: if @is_passing_low_names { 0.0 } else { usual_belly },
        )
        // Once the speech is over, the thread is snipped, and no more dangles than he has left.
        none => cut_to(slack(start, start + point(9.0, 34.0)), to_units(playback.scene.worn))
      }
      <Thread class="loose wool" d={line_through(bends)}/>
    }
  </svg>
}

// A thread that sags between two points, and is still kinked near the knitting that it came from.
fn slack(start: Point, end: Point, belly: F64 = usual_belly) -> List<Point> {
  span = start.distance_to(end)
  sag = point(
    start.toward(end, belly).x,
    min(max(start.y, end.y) + span * 0.14, max(end.y, stage_height)),
  )
  List.filled_by(161, step => {
    along = F64(step) / 160.0
    kink = (along * span / 2.6).sin() * 3.0 * (1.0 - along).powi(4)
    start.toward(sag, along).toward(sag.toward(end, along), along) + point(-kink * 0.6, kink)
  })
}
