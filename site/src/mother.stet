// His mother, in a little hoop beside her paragraph. She's drawn from the middle of the hoop.
import ./needlework { Backstitch, FrenchKnot, Pair, Patch }

pub const hoop_radius = 47.0

pub view Mother(is_thanked: Bool) {
  <g class="mother">
    <circle r={hoop_radius - 3.0} fill="#dfe9df"/>
    <Patch floss={:lilac} d="M-33 28Q-24 12 0 12Q24 12 33 28A43 43 0 0 1-33 28Z"/>
    <Backstitch floss={:oak} d="M-17-36L16-27M17-36L-16-27"/>
    <Patch floss={:grey} d="M0-38C14-38 14-22 0-22C-14-22-14-38 0-38Z"/>
    <Patch floss={:skin} d="M0-24C23-24 23 17 0 17C-23 17-23-24 0-24Z" grain={:upright}/>
    <Pair>
      <Patch floss={:grey} d="M0-27Q22-26 19-2Q12-16 0-19Z" grain={:falling}/>
      <circle cx="11" cy="5" r="3.2" fill="#e05f62" opacity="0.5"/>
      <circle cx="7" cy="-4" r="5.5" fill="#fffaf0a0" stroke="#5f4573"/>
      <FrenchKnot floss={:white} x={3.0} y={22.0}/>
      <FrenchKnot floss={:white} x={8.5} y={20.0}/>
      <FrenchKnot floss={:white} x={13.0} y={16.5}/>
      if is_thanked {
        <Backstitch floss={:black} d="M4.5-3q2.5-4 5 0"/>
      } else {
        <FrenchKnot floss={:black} x={7.0} y={-4.0} size={1.4}/>
      }
    </Pair>
    <Backstitch floss={:rose} d={if is_thanked { "M-7 7q7 9 14 0" } else { "M-4 9h9" }}/>
    <circle r={hoop_radius - 3.0} fill="none" stroke="#8a5a2e" stroke-width="6"/>
    <circle r={hoop_radius - 3.0} fill="none" stroke="#d6a868" stroke-width="3.5"/>
    if is_thanked {
      <Pair>
        <g class="heart" transform="translate(35 -38) rotate(20)">
          <Patch floss={:rose} d="M0 11C-22-4-7-18 0-6C7-18 22-4 0 11Z"/>
        </g>
      </Pair>
    }
  </g>
}
