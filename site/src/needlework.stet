// The kinds of stitch that the whole sampler is made from. Their look is in needlework.css.

// A line of thread. The same path is drawn three times, as its shadow, its body and its sheen.
pub view Thread(d: Str, ...g) {
  <g ...>
    <path class="shadow" d={d}/>
    <path class="strand" d={d}/>
    <path class="sheen" d={d}/>
  </g>
}
