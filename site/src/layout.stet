// Where things go on the cloth. It has two panels: the stage, and the speech.
import ./geometry { Point, point }
import ./lettering { space_width }
import ./speech { Topic, Word }

pub const stage_width = 600.0
pub const stage_height = 620.0

// The man is drawn from this point between his ankles.
pub const ankles = point(425.0, 548.0)

// The speech goes beside the stage, or below it on a narrow screen. Its lines stop short of the
// panel's edge, to leave a margin for the scissors. Below the stage it has to be just as wide, or
// the two wouldn't be drawn to one scale. The graph's type is larger on a narrow screen.
pub table Panel | width: F64  | line_end: F64 | type_size: F64 {
  beside        | 660.0       | 556.0         | 14.0
  below         | stage_width | 524.0         | 17.0
}

// Converts a point in the speech's panel to the stage's coordinates.
pub fn Panel.seen_from_stage(self, at: Point, stage_bottom: F64) -> Point {
  match self {
    :beside => at + point(stage_width, 0.0)
    :below => at + point(0.0, stage_bottom)
  }
}

const line_start = 10.0
const line_height = 33.0
const widest_gap = 42.0

// The most that a button takes, which is on a phone.
const button_height = 52.0

// A guest's paragraph has a row of buttons under it, whose middle is this far below its last line.
pub const button_row_drop = 12.0 + button_height / 2.0

// On a crowded cloth, his mother's hoop needs this much more to clear the cat's scissors.
const hoop_clearance = 10.0

// `starts` has the left end of each word's baseline.
pub data Layout { starts: List<Point>, height: F64 }

// Lays out a draft, with its paragraphs spread to fill the height of the stage.
pub fn lay_out(words: [Word], panel: Panel) -> Layout {
  tight = wrap(words, panel, 0.0)
  paragraphs = Topic.all.count(topic => words.any(word => word.topic == topic))

  // Guests can crowd the cloth while his paragraphs are of one line, and each needs its scissors.
  narrowest = if has_guests(words) { button_height - line_height } else { 10.0 }
  gap = ((stage_height - tight.height) / F64(paragraphs - 1)).floor().clamp(narrowest, widest_gap)
  spread = wrap(words, panel, gap)
  Layout { ..spread, height: max(spread.height, stage_height) }
}

fn has_guests(words: [Word]) -> Bool { words.any(word => word.topic.seat is not none) }

fn wrap(words: [Word], panel: Panel, paragraph_gap: F64) -> Layout {
  var starts = List<Point>(), pen = point(line_start, line_height)
  for i, word in words {
    if i > 0 and word.topic != words[i - 1].topic {
      if words[i - 1].topic.seat is not none {
        pen.y += button_height
      } else if word.topic == :mother and has_guests(words) {
        pen.y += hoop_clearance
      }

      pen = point(line_start, pen.y + line_height + paragraph_gap)
    } else if pen.x + word.lettering.width > panel.line_end {
      pen = point(line_start, pen.y + line_height)
    }

    starts.push(pen)
    pen.x += word.lettering.width + space_width
  }

  Layout { starts, height: pen.y + 30.0 }
}
