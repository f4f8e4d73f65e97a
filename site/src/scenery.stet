// What stands on the stage with him. It's drawn from between his ankles, as he is.
import ./needlework { Backstitch, FrenchKnot, Pair, Patch }

pub view Lectern() {
  <g transform="translate(120 0)">
    <Backstitch floss={:black} d="M14-342Q18-410-42-436"/>
    <Patch floss={:grey} d="M-40-442Q-56-452-61-443Q-62-432-44-430Z"/>
    <Patch
      floss={:oak}
      grain={:upright}
      d="M-6-322V-200Q-16-185-6-170V-70Q-18-30-7 6H7Q18-30 6-70V-170Q16-185 6-200V-322Z"
    />
    <Patch floss={:oak} d="M-18 4H18L20 14H32V26H-32V14H-20Z" grain={:level}/>
    <Patch floss={:green} d="M-27-322H27V-256L0-238L-27-256Z" grain={:upright}/>
    <Patch floss={:gold} d="M0-301l4.5 11 12 1-9 8 3 12L0-275l-10.5 6 3-12-9-8 12-1Z"/>
    <Patch floss={:oak} d="M-40-335L40-345V-320H-40Z" grain={:level}/>
    for step in -3..=3 {
      <FrenchKnot floss={:gold} x={F64(step * 9)} y={F64(-235 - step.abs() * 6)}/>
    }
  </g>
}

// The cat's eyes follow the hem, which `gaze` gives as a fraction of the way to the waist.
pub view Cat(gaze: F64) {
  <g transform="translate(146 30)">
    <Patch floss={:ginger} d="M-10-7Q-34-2-38-18Q-42-25-46-17Q-42 6-8 0Z" grain={:upright}/>
    <Patch floss={:ginger} d="M-10-46Q-26-14-17 0H17Q26-14 10-46Z"/>
    <Patch floss={:white} d="M-7-40H7Q9-24 0-15Q-9-24-7-40Z" grain={:upright}/>
    <Patch
      floss={:ginger}
      d="M-15-56L-15-74L-5-65H5L15-74L15-56Q19-38 0-37Q-19-38-15-56Z"
      grain={:level}
    />
    <Pair>
      <Backstitch floss={:ginger} d="M5-14V0M12-47l12-2M12-44l11 3M13-24l6-1M14-16l6-1"/>
      <FrenchKnot floss={:white} x={6.5} y={-54.0} size={4.0}/>
    </Pair>
    for x in [-8, 5] {
      <FrenchKnot floss={:black} x={F64(x)} y={-52.5 - 3.5 * gaze} size={1.7}/>
    }
    <FrenchKnot floss={:rose} x={0.0} y={-46.5} size={1.6}/>
  </g>
}
