// Charts the front of the trousers, loop by loop. The front is half of their thread, and the loops
// drawn here measure just that. The origin is on the ground line of the hems, between the ankles.
import ./evening { Scene }
import ./geometry { Point, point, segment, to_units }
import ./thread { Length }
import ./trousers { Trousers, leg_width, middle_of_row, thigh, thread_per_width, waist }

// A V that's this much deeper than it is wide holds two and a half times its width.
const loop_depth = 1.1456

// The part of one leg's row that's still knitted.
data Span { middle: F64, from: F64, to: F64 }

// A row is charted as if it unravelled from the left. Every other row has a `side` of -1, which
// mirrors it, so that the loose end runs to and fro.
pub type Row { y: F64, height: F64, side: F64, spans: List<Span> }

fn row_height(pattern: Trousers) -> F64 { to_units(waist) / F64(pattern.row_count) }

pub fn ply(pattern: Trousers) -> F64 { row_height(pattern) * 0.36 }

// How far the middle of each leg is from the middle of the man.
fn stance(height: Int, width: F64) -> F64 {
  if height > thigh { width / 2.0 } else { 38.0 - 8.0 * F64(height) / F64(thigh) }
}

pub fn Row.new(pattern: Trousers, number: Size, lost: Length) -> Row {
  height = middle_of_row(number, pattern.row_count)
  width = to_units(leg_width(pattern.flare, height))
  middle = stance(height, width)
  gone = to_units(lost) * 2.0 / F64(thread_per_width)
  legs = [span(-middle, width, gone), span(middle, width, max(0.0, gone - width))]
  Row {
    y: -to_units(height),
    height: row_height(pattern),
    side: if number % 2 == 0 { -1.0 } else { 1.0 },
    spans: legs.filter(leg => leg.to - leg.from > 0.01),
  }
}

fn span(middle: F64, width: F64, gone: F64) -> Span {
  Span { middle, from: middle - width / 2.0 + gone, to: middle + width / 2.0 }
}

pub fn Row.loops(self) -> Text { @spans.map(leg => @loops_across(leg)).join("") }

// Each V is two strokes, and those at the ends of a span are cut short.
fn Row.loops_across(self, leg: Span) -> Text {
  stroke_width = @height * 0.45
  first = (leg.from - leg.middle) / stroke_width
  last = (leg.to - leg.middle) / stroke_width
  drop = stroke_width * loop_depth
  var path = ""
  for stroke in first.floor().to_int_clamped()..last.ceil().to_int_clamped() {
    slope = if stroke % 2 == 0 { drop } else { -drop }
    left = point(@side * (leg.middle + F64(stroke) * stroke_width), @y + slope)
    right = point(left.x + @side * stroke_width, @y - slope)
    from = left.toward(right, max(first - F64(stroke), 0.0))
    to = left.toward(right, min(last - F64(stroke), 1.0))
    path.add(segment(from, to))
  }

  path
}

// The back of the row, which shows as shade between the loops.
pub fn Row.backing(self) -> Text {
  top = @y - @height / 2.0
  @spans
    .map(leg => {
      "M{point(@side * leg.from, top).svg()}v{@height + 0.5}H{@side * leg.to}V{top}Z"
    })
    .join("")
}

// Where the thread leaves the trousers, if there are any left.
pub fn loose_end(pattern: Trousers, scene: Scene) -> Point? {
  place = try scene.loose_end
  row = Row(pattern, place.piece, place.along)
  leg = try row.spans.first()
  point(row.side * leg.from, row.y)
}

// The outline of the trousers as they were knitted.
pub fn outline(pattern: Trousers) -> Text {
  var path = ""
  for side in [-1.0, 1.0] {
    outside = [waist, thigh, trousers.knee, 0].map(height => seam(pattern, height, 0.5))
    inside = [0, trousers.knee, thigh].map(height => seam(pattern, height, -0.5))
    corners = (outside + inside).map(corner => point(side * corner.x, corner.y).svg())
    path.add("M{corners.join("L")}")
  }

  path
}

fn seam(pattern: Trousers, height: trousers.Height, across: F64) -> Point {
  width = to_units(leg_width(pattern.flare, height))
  point(stance(height, width) + across * width, -to_units(height))
}
