// The stitched graph. It uses the stage's coordinates, and can be dragged along like the slider.
import ./cloth
import ./geometry { Point, point }
import ./grip
import ./labels
import ./layout { ankles }
import ./names { Wish }
import ./needlework { EndKnot, FrenchKnot, Thread }
import ./playback
import ./plot { Band, left, right, y_of }
import ./sampler
import ./thread { in_words }
import ./trousers { Flare, Height, drainpipes, flares, knee, shin, style_name, thigh, waist }

const width = 340.0
const top = y_of(waist)
const bottom = y_of(0)

// The graph's box starts this far down the stage, which is below the sliders.
const box_top = 230.0

live drainpipes_end = plot.end_of(sampler.tonight_in(drainpipes))
live flares_end = plot.end_of(sampler.tonight_in(flares))

pub view Graph() {
  <svg
    class="graph"
    viewBox="0 {box_top} {width} {cloth.stage_bottom - box_top}"
    font-size={cloth.panel.type_size}
    role="img"
    aria-label="A graph of the hem's height through the speech"
    on.pointerdown={if grip.press(event) { follow(event) }}
    on.pointermove={if grip.move(event) { follow(event) }}
    on.pointerup={if grip.lift(event) { follow(event) }}
    on.pointercancel={grip.cancel()}
  >
    <text class="heading" x="0" y={top - 32.0}>"The height of his hems, word by word"</text>
    <Paragraphs/>
    <rect class="darning" x={left} y={top} width={right - left} height={bottom - top}/>
    <Axes/>
    <Comparison flare={drainpipes}/>
    <Comparison flare={flares}/>
    <Purchase/>
    <Pace part="thigh" height={thigh} at={labels.for_thigh(@drainpipes_end)}/>
    <Pace part="shin" height={shin} at={labels.for_shin(@flares_end)}/>
    <Tonight/>
  </svg>
}

fn follow(event: PointerEvent) {
  playback.go_to(plot.said_at(sampler.tonight, event.x * width / event.width))
}

// A name ends this far to the right of the spot that it points at.
const name_overhang = 5.0

fn wish_for(band: Band) -> Wish {
  middle = plot.x_of(sampler.tonight, (band.from + band.to) / 2)
  Wish {
    end: (middle + name_overhang).round().to_int_clamped(),
    reach: names.reach(sampler.guests.name_of(band.topic), cloth.panel, cloth.slant),
  }
}

view Paragraphs() {
  bands = plot.bands(sampler.words, sampler.order)
  ends = names.spread(bands.map(band => wish_for(band)), names.spacing(cloth.panel, cloth.slant))

  <g>
    for i, band in bands { <Paragraph band={band} name_end={F64(ends[i])}/> }
  </g>
}

view Paragraph(band: Band, name_end: F64) {
  name_top = names.top(sampler.guests)
  from = plot.x_of(sampler.tonight, band.from)
  to = plot.x_of(sampler.tonight, band.to)

  <g class="band" data-topic={band.topic}>
    <rect x={from} y={top} width={to - from} height={bottom - top}/>
    if not sampler.guests.list.is_empty() {
      <path
        class="tie"
        d="M{(from + to) / 2.0} {bottom}L{name_end - name_overhang} {name_top - 9.0}"
      />
    }
    <text transform="translate({name_end} {name_top}) rotate({-cloth.slant.degrees})">
      {sampler.guests.name_of(band.topic)}
    </text>
  </g>
}

view Axes() {
  for (name, height) in [("ankle", 0), ("knee", knee), ("thigh", thigh), ("waist", waist)]
      key height {
    <path class="rule" d="M{left} {y_of(height)}H{right}"/>
    <text x={left - 6.0} y={y_of(height) + 4.0} text-anchor="end">{name}</text>
  }
  <path class="axis" d="M{left} {top}V{bottom}H{right}"/>
}

// The same speech in another cut of trousers.
view Comparison(flare: Flare) {
  evening = sampler.tonight_in(flare)
  label = labels.for_cut(plot.point_at(evening, evening.length() * 9 / 10))

  <g class="comparison" data-style={style_name(flare)}>
    <path d={plot.curve(evening, evening.length())}/>
    <text x={label.x} y={label.y}>{style_name(flare)}</text>
  </g>
}

// A bracket over the part of the speech that he'd say in flares, and not in drainpipes.
view Purchase() {
  (from, to) = (@drainpipes_end.x, @flares_end.x)
  (label, anchor) = labels.for_bracket(@drainpipes_end, @flares_end)

  if from < to {
    <g class="purchase">
      <path d="M{from} {top - 3.0}V{top - 11.0}H{to}V{top - 3.0}"/>
      <text x={label.x} y={label.y} text-anchor={anchor}>"flares buy him this"</text>
    </g>
  }
}

view Pace(part: Str, height: Height, at: Point) {
  <text class="pace" transform="translate({at.svg()})">
    <tspan>"A {part} row "</tspan>
    <tspan x="0" dy="1.1em">"lasts {in_words(sampler.pattern.row_at(height))}"</tspan>
  </text>
}

// Like the speech, tonight's line is pencilled to its end and stitched as far as he has got.
view Tonight() {
  live now = point(plot.x_of(sampler.tonight, playback.said), y_of(playback.hem_height))

  <path class="pencil" d={plot.curve(sampler.tonight, sampler.tonight.length())}/>
  <path class="level" d="M{@now.svg()}H{ankles.x - 60.0}"/>
  <Thread class="rise wool" d={plot.curve(sampler.tonight, playback.said)}/>
  <g class="now"><FrenchKnot floss={:gold} x={@now.x} y={@now.y} size={6.0}/></g>
  if sampler.outcome is :gives_out(_, _) {
    <EndKnot at={plot.end_of(sampler.tonight)}/>
  }
}
