// Where the labels go in the graph, so that its lines don't run through them. The drainpipes' line
// is the highest and the flares' is the lowest, so it depends on where those two end.
import ./geometry { Point, point }
import ./plot { left, right, y_of }
import ./trousers { knee, shin, thigh, waist }

// Guests can make the speech so long that the drainpipes' line ends to the left of this, which
// leaves no room for a label between it and the axis.
const room_for_label = 180.0

fn is_speech_long(drainpipes_end: Point) -> Bool { drainpipes_end.x < room_for_label }

// A short speech keeps the flares' line below this, where it would run through the shin's label.
const clear_of_shin_label = y_of(knee) - 20.0

fn is_speech_short(flares_end: Point) -> Bool { flares_end.y >= clear_of_shin_label }

// A label that says how long a row lasts starts in one of two columns, on either side of the lines.
const left_column = left + 7.0
const right_column = right - 90.0

const thigh_on_left = point(left_column, y_of(thigh) - 24.0)
const thigh_on_right = point(right_column, y_of(thigh) + 18.0)
const shin_on_left = point(left_column, y_of(knee) - 24.0)
const shin_on_right = point(right_column, y_of(shin))

pub fn for_thigh(drainpipes_end: Point) -> Point {
  if is_speech_long(drainpipes_end) { thigh_on_right } else { thigh_on_left }
}

pub fn for_shin(flares_end: Point) -> Point {
  if is_speech_short(flares_end) { shin_on_left } else { shin_on_right }
}

// The part of a label that's at its point, as SVG's text-anchor has it.
pub type Anchor = middle | end

const above_bracket = y_of(waist) - 15.0
const level_with_bracket = y_of(waist) - 8.0
const gap_before_bracket = 13.0

// The bracket runs from the end of one line to the end of the other.
pub fn for_bracket(drainpipes_end: Point, flares_end: Point) -> (Point, Anchor) {
  if is_speech_long(drainpipes_end) {
    (point((drainpipes_end.x + flares_end.x) / 2.0, above_bracket), :middle)
  } else {
    (point(drainpipes_end.x - gap_before_bracket, level_with_bracket), :end)
  }
}

// "drainpipes" ends at its point, so with any less than this on its left, it would cross the axis.
const room_for_drainpipes = 78.0

// A cut of trousers is named by a point on its line.
pub fn for_cut(on_line: Point) -> Point {
  point(max(on_line.x, left + room_for_drainpipes), on_line.y)
}
