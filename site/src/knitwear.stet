// What's left of the trousers.
import ./knitting { Row }
import ./playback
import ./sampler
import ./thread { Length }

pub view Knitwear() {
  <g class="trousers wool" style.--ply="{knitting.ply(sampler.pattern)}px">
    for number, lost in playback.scene.lost key number { <KnittedRow number={number} lost={lost}/> }
  </g>
}

view KnittedRow(number: Size, lost: Length) {
  live row = Row(sampler.pattern, number, lost)

  <g class="course">
    <path fill="#5f0f18" d={@row.backing()}/>
    <path class="loops" d={@row.loops()}/>
    <path class="sheen" d={@row.loops()}/>
  </g>
}

// A line of pinholes shows where the trousers used to be.
pub view Pinholes() {
  <path class="pinholes" d={knitting.outline(sampler.pattern)}/>
}
