// The stitched graph. It uses the stage's coordinates, and can be dragged along like the slider.
import ./cloth
import ./geometry { Point, point }
import ./grip
import ./layout { ankles }
import ./names { Wish }
import ./needlework { EndKnot, FrenchKnot, Thread }
import ./playback
import ./plot { Band, left, right, y_of }
import ./sampler
import ./thread { in_words }
import ./trousers { Flare, Height, drainpipes, flares, knee, shin, style_name, thigh, waist }

const width = 340.0
const top = y_of(waist)
const bottom = y_of(0)

// Guests can make the speech so long that the lines leave no room for labels on their left.
live is_steep = plot.x_of(sampler.tonight, sampler.tonight_in(drainpipes).length()) < 180.0

pub view Graph() {
  <svg
    class="graph"
    viewBox="0 230 {width} {cloth.stage_bottom - 230.0}"
    font-size={cloth.panel.type_size}
    role="img"
    aria-label="A graph of the hem's height through the speech"
    on.pointerdown={if grip.press(event) { follow(event) }}
    on.pointermove={if grip.move(event) { follow(event) }}
    on.pointerup={if grip.lift(event) { follow(event) }}
    on.pointercancel={grip.cancel()}
  >
    <text class="heading" x="0" y={top - 32.0}>"The height of his hems, word by word"</text>
    <Paragraphs/>
    <rect class="darning" x={left} y={top} width={right - left} height={bottom - top}/>
    <Axes/>
    <Comparison flare={drainpipes}/>
    <Comparison flare={flares}/>
    <Purchase/>
    <Paces/>
    <Tonight/>
  </svg>
}

fn follow(event: PointerEvent) {
  playback.go_to(plot.said_at(sampler.tonight, event.x * width / event.width))
}

// A name ends this far to the right of the spot that it points at.
const name_overhang = 5.0

fn wish_for(band: Band) -> Wish {
  middle = plot.x_of(sampler.tonight, (band.from + band.to) / 2)
  Wish {
    end: (middle + name_overhang).round().to_int_clamped(),
    reach: names.reach(sampler.guests.name_of(band.topic), cloth.panel, cloth.slant),
  }
}

view Paragraphs() {
  bands = plot.bands(sampler.words, sampler.order)
  ends = names.spread(bands.map(band => wish_for(band)), names.spacing(cloth.panel, cloth.slant))

  <g>
    for i, band in bands { <Paragraph band={band} name_end={F64(ends[i])}/> }
  </g>
}

view Paragraph(band: Band, name_end: F64) {
  name_top = names.top(sampler.guests)
  from = plot.x_of(sampler.tonight, band.from)
  to = plot.x_of(sampler.tonight, band.to)

  <g class="band" data-topic={band.topic}>
    <rect x={from} y={top} width={to - from} height={bottom - top}/>
    if not sampler.guests.list.is_empty() {
      <path
        class="tie"
        d="M{(from + to) / 2.0} {bottom}L{name_end - name_overhang} {name_top - 9.0}"
      />
    }
    <text transform="translate({name_end} {name_top}) rotate({-cloth.slant.degrees})">
      {sampler.guests.name_of(band.topic)}
    </text>
  </g>
}

view Axes() {
  for (name, height) in [("ankle", 0), ("knee", knee), ("thigh", thigh), ("waist", waist)]
      key height {
    <path class="rule" d="M{left} {y_of(height)}H{right}"/>
    <text x={left - 6.0} y={y_of(height) + 4.0} text-anchor="end">{name}</text>
  }
  <path class="axis" d="M{left} {top}V{bottom}H{right}"/>
}

// The same speech in another cut of trousers.
view Comparison(flare: Flare) {
  evening = sampler.tonight_in(flare)
  label = plot.point_at(evening, evening.length() * 9 / 10)

  <g class="comparison" data-style={style_name(flare)}>
    <path d={plot.curve(evening, evening.length())}/>
    // Any further left, "drainpipes" would cross the axis.
    <text x={max(label.x, left + 78.0)} y={label.y}>{style_name(flare)}</text>
  </g>
}

// A bracket over the part of the speech that he'd say in flares, and not in drainpipes.
view Purchase() {
  from = plot.x_of(sampler.tonight, sampler.tonight_in(drainpipes).length())
  to = plot.x_of(sampler.tonight, sampler.tonight_in(flares).length())

  if from < to {
    <g class="purchase">
      <path d="M{from} {top - 3.0}V{top - 11.0}H{to}V{top - 3.0}"/>
      if @is_steep {
        <text x={(from + to) / 2.0} y={top - 15.0} text-anchor="middle">"flares buy him this"</text>
      } else {
        <text x={from - 13.0} y={top - 8.0} text-anchor="end">"flares buy him this"</text>
      }
    </g>
  }
}

view Paces() {
  // A short speech keeps the lines low, and they'd run through the shin's usual label.
  live lowest = sampler.tonight_in(flares)
  live is_corner_free = plot.point_at(@lowest, @lowest.length()).y < y_of(knee) - 20.0

  <Pace
    part="thigh"
    height={thigh}
    at={
      if @is_steep {
        point(right - 90.0, y_of(thigh) + 18.0)
      } else {
        point(left + 7.0, y_of(thigh) - 24.0)
      }
    }
  />
  <Pace
    part="shin"
    height={shin}
    at={
      if @is_corner_free {
        point(right - 90.0, y_of(shin))
      } else {
        point(left + 7.0, y_of(knee) - 24.0)
      }
    }
  />
}

view Pace(part: Str, height: Height, at: Point) {
  <text class="pace" transform="translate({at.svg()})">
    <tspan>"A {part} row "</tspan>
    <tspan x="0" dy="1.1em">"lasts {in_words(sampler.pattern.row_at(height))}"</tspan>
  </text>
}

// Like the speech, tonight's line is pencilled to its end and stitched as far as he has got.
view Tonight() {
  live now = point(plot.x_of(sampler.tonight, playback.said), y_of(playback.hem_height))

  <path class="pencil" d={plot.curve(sampler.tonight, sampler.tonight.length())}/>
  <path class="level" d="M{@now.svg()}H{ankles.x - 60.0}"/>
  <Thread class="rise wool" d={plot.curve(sampler.tonight, playback.said)}/>
  <g class="now"><FrenchKnot floss={:gold} x={@now.x} y={@now.y} size={6.0}/></g>
  if sampler.outcome is :gives_out(_, _) {
    <EndKnot at={plot.point_at(sampler.tonight, sampler.tonight.length())}/>
  }
}
