// The speaker's head, which is drawn from its middle.
import ./bearing { Mood }
import ./needlework { Backstitch, FrenchKnot, Pair, Patch }

table tilt(mood: Mood) -> Int {
  :assured    => 0
  :puzzled    => 5
  :anxious    => 2
  :dignified  => -9
  :triumphant => -4
}

table eyebrows(mood: Mood) -> Str {
  :puzzled => "M-20-17h14M6-22q8-7 15 0"
  :anxious => "M-21-17l15-7M21-17l-15-7"
  else     => "M-21-19q8-6 15-1M21-19q-8-6-15-1"
}

table blush(mood: Mood) -> F64 {
  :assured => 0.2
  :anxious => 0.85
  else     => 0.45
}

pub view Head(mood: Mood, is_mouth_open: Bool) {
  <g transform="rotate({tilt(mood)} 0 36)">
    <Pair><Patch floss={:skin} d="M29-6q10-5 9 6q-1 10-10 10Z"/></Pair>
    <Patch floss={:skin} d="M0-42C40-42 40 38 0 39C-40 38-40-42 0-42Z" grain={:upright}/>
    <Pair>
      <Patch floss={:grey} d="M19-35Q38-34 37-18Q38-8 30-5Q29-22 19-35Z" grain={:falling}/>
      <circle cx="20" cy="10" r="6" fill="#e05f62" opacity={blush(mood)}/>
      <circle cx="13" cy="-5" r="9.5" fill="#fffaf0a0" stroke="#8f6212" stroke-width="1.5"/>
    </Pair>
    <Backstitch floss={:grey} d="M-20-35Q-2-52 16-40M-18-32Q0-45 18-35"/>
    <Backstitch floss={:black} d={eyebrows(mood)}/>
    <Eyes mood={mood}/>
    <Mouth is_open={is_mouth_open} is_beaming={mood == :triumphant}/>
    <Pair>
      <Patch floss={:grey} d="M0 12Q10 8 16 16Q21 18 24 14Q20 26 0 19Z" grain={:falling}/>
    </Pair>
    <Patch floss={:skin} d="M-2-5L-6 8Q0 15 6 8L2-5" grain={:upright}/>
  </g>
}

view Eyes(mood: Mood) {
  match mood {
    :dignified => <Pair><Backstitch floss={:black} d="M8-5q5 5 10 0"/></Pair>
    :triumphant => <Pair><Backstitch floss={:black} d="M8-3q5-7 10 0"/></Pair>
    :assured => <Pupils across={1.0} down={0.0}/>
    :puzzled => <Pupils across={0.0} down={4.5}/>
    :anxious => <Pupils across={4.0} down={2.0}/>
  }
}

view Pupils(across: F64, down: F64) {
  <FrenchKnot floss={:black} x={across - 13.0} y={down - 5.0}/>
  <FrenchKnot floss={:black} x={across + 13.0} y={down - 5.0}/>
}

view Mouth(is_open: Bool, is_beaming: Bool) {
  if is_beaming {
    <Patch floss={:white} d="M-11 21H11Q8 32 0 32Q-8 32-11 21Z" grain={:upright}/>
  } else if is_open {
    <ellipse cy="25" rx="5.5" ry="6" fill="#5a2020"/>
  } else {
    <Backstitch floss={:rose} d="M-6 26q6 2 12 0"/>
  }
}
