// The speaker, who is drawn from between his ankles. His waist is 300 units up.
import ./bearing { Mood }
import ./face { Head }
import ./needlework { Backstitch, FrenchKnot, Pair, Patch }

// His children are his trousers. Nothing under them depends on the evening, so it all stays on.
pub view Man(mood: Mood, is_mouth_open: Bool, children: view()) {
  <g class="man" data-mood={mood}>
    <Pair>
      <Patch floss={:navy} d="M40-312Q72-250 70-168Q44-186 30-250Z" grain={:falling}/>
      <g class="leg"><Leg/></g>
    </Pair>
    <Undershorts/>
    children()
    <LecternArm/>
    <TrophyArm is_raised={mood == :triumphant}/>
    <Chest/>
    <g transform="translate(0 -472)"><Head mood={mood} is_mouth_open={is_mouth_open}/></g>
  </g>
}

view Leg() {
  <Patch
    floss={:skin}
    grain={:upright}
    d="M15-200Q17-165 24-146Q19-134 25-120Q22-84 30-40L31-20H43Q50-84 43-120Q47-134 43-146Q48-170 48-200Z"
  />
  <Backstitch floss={:skin} d="M29-138q5-4 9 0M29-128q5 5 9 0M30-108l-2 4M39-102l2 4M33-96l-1 4"/>

  // He wears a sock, a suspender to hold it up, and a shoe.
  <Patch floss={:green} grain={:upright} d="M27.5-54H45.5L44 10H31Z"/>
  <Patch floss={:black} grain={:level} d="M25-85H46V-81H25ZM35-81h2V-56h-2Z"/>
  <FrenchKnot floss={:gold} x={36.0} y={-55.0}/>
  <Patch floss={:black} d="M29 6Q37 11 46 6Q52 13 66 15Q76 19 73 26H28Z"/>
}

const polka_dots: List<(F64, F64)> = [
  (11.0, -276.0), (34.0, -276.0), (22.0, -258.0), (44.0, -254.0), (10.0, -240.0),
  (33.0, -237.0), (20.0, -220.0), (46.0, -219.0), (34.0, -204.0), (15.0, -202.0),
]

view Undershorts() {
  <g class="undershorts">
    <Pair>
      <Patch floss={:sky} grain={:upright} d="M0-298H44L56-230L53-194L10-191L3-226H0Z"/>
      <Patch floss={:white} grain={:upright} d="M0-299H44L46-288H0Z"/>
      for i, (x, y) in polka_dots key i { <FrenchKnot floss={:white} x={x} y={y} size={3.4}/> }
    </Pair>
  </g>
}

view Chest() {
  <Patch floss={:skin} d="M-11-445h22v22h-22Z"/>
  <Patch floss={:white} grain={:upright} d="M-14-432L0-426L14-432L32-410V-320H-32V-410Z"/>
  <Pair>
    <Patch floss={:gold} d="M0-348Q22-356 26-400L42-380V-303L10-297L0-302Z" grain={:falling}/>
    <Patch floss={:navy} d="M14-431L50-419Q57-380 48-300L27-312Q31-380 14-431Z"/>
    <Patch floss={:black} d="M14-432L34-414L30-406L41-402L28-340Q26-390 14-432Z" grain={:level}/>
    <Patch floss={:green} d="M0-422L17-430Q20-421 17-412Z" grain={:level}/>
    <FrenchKnot floss={:gold} x={39.0} y={-328.0}/>
  </Pair>
  <FrenchKnot floss={:green} x={0.0} y={-421.0} size={4.0}/>
  for y in [-396, -374, -336, -323, -310] {
    <FrenchKnot floss={:black} x={0.0} y={F64(y)} size={2.0}/>
  }
}

view LecternArm() {
  <Patch floss={:skin} d="M94-352Q106-358 118-346Q120-340 112-339L92-336Z" grain={:level}/>
  <Patch floss={:white} d="M90-356L98-353L93-334L85-336Z"/>
  <Patch
    floss={:navy}
    grain={:falling}
    d="M48-420Q64-414 74-364L92-358L86-334L60-343Q50-352 44-385Z"
  />
}

view TrophyArm(is_raised: Bool) {
  if is_raised {
    <Patch floss={:navy} d="M-46-420L-70-436L-73-464L-95-462L-92-424L-48-386Z" grain={:falling}/>
  } else {
    <Patch
      floss={:navy}
      d="M-48-420Q-64-414-69-362L-76-372L-95-360Q-78-324-62-328Q-48-334-44-385Z"
    />
  }
  <g transform={if is_raised { "translate(-85 -472)" } else { "translate(-88 -374)" }}>
    <Pair><Backstitch floss={:gold} d="M16-46q13-2 9 10q-3 8-14 10"/></Pair>
    <Patch floss={:gold} d="M-17-52H17Q18-22 3-16V8H-3V-16Q-18-22-17-52Z" grain={:upright}/>
    <Patch floss={:skin} d="M-10-6Q0-12 10-6Q13 4 8 10H-7Q-13 4-10-6Z" grain={:level}/>
    <Backstitch floss={:skin} d="M-9-1h9M-9 4h9"/>
  </g>
}
