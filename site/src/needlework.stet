// The kinds of stitch that the whole sampler is made from. Their look is in needlework.css.
import ./geometry { Point }

// A line of thread. The same path is drawn three times, as its shadow, its body and its sheen.
pub view Thread(d: Str, ...g) {
  <g ...>
    <path class="shadow" d={d}/>
    <path class="strand" d={d}/>
    <path class="sheen" d={d}/>
  </g>
}

// The colors of everything that isn't trouser wool, each with a darker shade for its outline.
pub table Floss | color: Literal | edge: Literal {
  navy          | "#2c436b"      | "#14213a"
  black         | "#2b2a30"      | "#121114"
  white         | "#fdfaf1"      | "#9b937f"
  skin          | "#f0bf9c"      | "#b3714d"
  grey          | "#b9b6b2"      | "#6e6a67"
  gold          | "#e2ae3c"      | "#8f6212"
  oak           | "#a06a3b"      | "#5c3718"
  green         | "#4d8056"      | "#25472c"
  sky           | "#a9cde4"      | "#4a7a9d"
  ginger        | "#dd8b3d"      | "#8c4a15"
  lilac         | "#a487b8"      | "#5f4573"
  rose          | "#e5788a"      | "#a63d52"
}

// The way that the stitches of a patch lie.
pub table Grain | degrees: Int {
  upright       | 2
  level         | 88
  rising        | 35
  falling       | -35
}

// A shape that's filled with satin stitch and outlined in backstitch.
pub view Patch(floss: Floss, d: Str, grain: Grain = :rising) {
  <path class="shadow" d={d}/>
  <path style.fill={floss.color} d={d}/>
  <path class={grain.name} d={d}/>
  <path class="backstitch" stroke={floss.edge} d={d}/>
}

pub view Backstitch(floss: Floss, d: Str) {
  <path class="backstitch" stroke={floss.edge} d={d}/>
}

pub view FrenchKnot(floss: Floss, x: F64, y: F64, size: F64 = 2.4) {
  <circle cx={x} cy={y} r={size} fill={floss.color} stroke={floss.edge} stroke-width="0.7"/>
  <circle cx={x - size * 0.3} cy={y - size * 0.3} r={size * 0.3} fill="#ffffff80"/>
}

// Marks where the thread will give out, both in the speech and on the graph.
pub view EndKnot(at: Point) {
  <g class="knot" transform="translate({at.svg()})">
    <circle class="ring" r="11.5"/>
    <circle class="bead" r="4"/>
    <path class="twist" d="M-2.4 1a2.5 2.5 0 1 1 3.4 1.4M-.8 .4a1 1 0 1 1 1.6 0"/>
  </g>
}

// Draws its children, and then their reflection.
pub view Pair(children: view()) {
  <g>children()</g>
  <g transform="scale(-1 1)">children()</g>
}

// The textures that patches refer to. The page draws this once.
pub view Textures() {
  <svg class="sr-only" aria-hidden="true">
    <defs>
      for grain in Grain.all {
        <pattern
          id={grain.name}
          width="5.2"
          height="15"
          patternUnits="userSpaceOnUse"
          patternTransform="rotate({grain.degrees})"
        >
          <path stroke="#00000030" stroke-width="0.7" d="M.4 0v15M3 0v15M.4 2h2.6M3 9.5h2.6"/>
          <path stroke="#ffffff30" stroke-width="0.9" d="M1.6 5v8M4.2 0v6"/>
        </pattern>
      }
    </defs>
  </svg>
}
