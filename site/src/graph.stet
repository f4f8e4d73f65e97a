// The stitched graph. It uses the stage's coordinates, and can be dragged along like the slider.
import ./geometry { Point, point }
import ./needlework { EndKnot, FrenchKnot, Thread }
import ./plot { Band, left, right, y_of }
import ./sampler
import ./thread { in_words }
import ./trousers { Flare, Height, drainpipes, flares, knee, shin, style_name, thigh, waist }
import ./layout { ankles }

const width = 340.0
const top = y_of(waist)
const bottom = y_of(0)

pub view Graph() {
  var is_dragging = false

  <svg
    class="graph"
    viewBox="0 230 {width} 390"
    role="img"
    aria-label="A graph of the hem's height through the speech"
    on.pointerdown={
      @is_dragging = event.button == 0

      // A finger that has only just landed may be about to scroll the page.
      if @is_dragging and not event.touch { follow(event) }
    }
    on.pointermove={
      is_scrolling = event.touch and event.dy.abs() > event.dx.abs()
      if @is_dragging and not is_scrolling { follow(event) }
    }
    on.pointerup={
      if @is_dragging { follow(event) }
      @is_dragging = false
    }
    on.pointercancel={@is_dragging = false}
  >
    <text class="heading" x="0" y={top - 32.0}>"The height of his hems, word by word"</text>
    <g>
      for band in plot.bands(sampler.words) { <Paragraph band={band}/> }
    </g>
    <rect class="darning" x={left} y={top} width={right - left} height={bottom - top}/>
    <Axes/>
    <Comparison flare={drainpipes}/>
    <Comparison flare={flares}/>
    <Purchase/>
    <Paces/>
    <Tonight/>
  </svg>
}

fn follow(event: PointerEvent) {
  sampler.go_to(plot.said_at(sampler.tonight, event.x * width / event.width))
}

view Paragraph(band: Band) {
  from = plot.x_of(sampler.tonight, band.from)
  to = plot.x_of(sampler.tonight, band.to)

  <g class="band" data-topic={band.topic}>
    <rect x={from} y={top} width={to - from} height={bottom - top}/>
    <text transform="translate({(from + to) / 2.0 + 5.0} {bottom + 14.0}) rotate(-40)">
      {band.topic.name}
    </text>
  </g>
}

view Axes() {
  for (name, height) in [("ankle", 0), ("knee", knee), ("thigh", thigh), ("waist", waist)]
      key height {
    <path class="rule" d="M{left} {y_of(height)}H{right}"/>
    <text x={left - 6.0} y={y_of(height) + 4.0} text-anchor="end">{name}</text>
  }
  <path class="axis" d="M{left} {top}V{bottom}H{right}"/>
}

// The same speech in another cut of trousers.
view Comparison(flare: Flare) {
  evening = sampler.tonight_in(flare)
  label = plot.point_at(evening, evening.length() * 9 / 10)

  <g class="comparison" data-style={style_name(flare)}>
    <path d={plot.curve(evening, evening.length())}/>
    <text x={label.x} y={label.y}>{style_name(flare)}</text>
  </g>
}

// A bracket over the part of the speech that he'd say in flares, and not in drainpipes.
view Purchase() {
  from = plot.x_of(sampler.tonight, sampler.tonight_in(drainpipes).length())
  to = plot.x_of(sampler.tonight, sampler.tonight_in(flares).length())

  if from < to {
    <g class="purchase">
      <path d="M{from} {top - 3.0}V{top - 11.0}H{to}V{top - 3.0}"/>
      <text x={from - 13.0} y={top - 8.0} text-anchor="end">"flares buy him this"</text>
    </g>
  }
}

view Paces() {
  // A short speech keeps the lines low, and they'd run through the shin's usual label.
  live lowest = sampler.tonight_in(flares)
  live is_corner_free = plot.point_at(@lowest, @lowest.length()).y < y_of(knee) - 20.0

  <Pace part="thigh" height={thigh} at={point(left + 7.0, y_of(thigh) - 24.0)}/>
  <Pace
    part="shin"
    height={shin}
    at={
      if @is_corner_free {
        point(right - 90.0, y_of(shin))
      } else {
        point(left + 7.0, y_of(knee) - 24.0)
      }
    }
  />
}

view Pace(part: Str, height: Height, at: Point) {
  <text class="pace" transform="translate({at.svg()})">
    <tspan>"A {part} row "</tspan>
    <tspan x="0" dy="1.1em">"lasts {in_words(sampler.pattern.row_at(height))}"</tspan>
  </text>
}

// Like the speech, tonight's line is pencilled to its end and stitched as far as he has got.
view Tonight() {
  live now = point(plot.x_of(sampler.tonight, sampler.said), y_of(sampler.hem_height))

  <path class="pencil" d={plot.curve(sampler.tonight, sampler.tonight.length())}/>
  <path class="level" d="M{@now.svg()}H{ankles.x - 60.0}"/>
  <Thread class="rise wool" d={plot.curve(sampler.tonight, sampler.said)}/>
  <g class="now"><FrenchKnot floss={:gold} x={@now.x} y={@now.y} size={6.0}/></g>
  if sampler.outcome is :gives_out(_, _) {
    <EndKnot at={plot.point_at(sampler.tonight, sampler.tonight.length())}/>
  }
}
