// The shape of the trousers, and how much thread is in each of their rows. Sizes are in
// millimetres, and heights are measured up from the ankle.
import ./thread { Length }

pub type Flare = Int where drainpipes <= it <= flares
pub type RowCount = Int where fewest_rows <= it <= most_rows
pub type Height = Int where 0 <= it <= waist

pub const drainpipes = 0
pub const flares = 10
pub const fewest_rows = 24
pub const most_rows = 45

pub const shin = 200
pub const knee = 400
pub const thigh = 680
pub const waist = 900

// A knitted V holds two and a half times its width of thread, however fine it is. A row goes round
// the front and the back of both legs, so it holds ten times the width of one leg.
pub const thread_per_width = 10

pub data Trousers { flare: Flare, row_count: RowCount }

pub table style_name(flare: Flare) -> Str {
  0     => "drainpipes"
  1..=2 => "slim"
  3..=4 => "straight"
  5..=7 => "bootcut"
  else  => "flares"
}

pub table knit_name(row_count: RowCount) -> Str {
  24..=29 => "chunky"
  30..=35 => "aran"
  36..=40 => "light"
  else    => "fine"
}

// How much of the trousers is left. A scrap is up to about two rows of the waistband.
pub type Remnant = nothing | scrap | plenty

pub table remnant(left: Length) -> Remnant {
  0        => :nothing
  1..=3000 => :scrap
  else     => :plenty
}

// The width of one leg, seen from the front.
pub fn leg_width(flare: Flare, height: Height) -> Length {
  claim 60 <= result <= 220

  at_ankle = 60 + 16 * flare
  at_knee = 92 + 4 * flare
  at_thigh = 180
  at_waist = 140
  if height <= knee {
    (at_ankle * (knee - height) + at_knee * height) / knee
  } else if height <= thigh {
    (at_knee * (thigh - height) + at_thigh * (height - knee)) / (thigh - knee)
  } else {
    (at_thigh * (waist - height) + at_waist * (height - thigh)) / (waist - thigh)
  }
}

// The height of the middle of a row. Row 0 is at the ankle.
pub fn middle_of_row(row: Size, row_count: RowCount) -> Height {
  require row < row_count

  (2 * row + 1) * waist / (2 * row_count)
}

// The thread in each row, from the ankle to the waist, which is the order that they unravel in.
pub fn Trousers.rows(self) -> List<Length> {
  claim result.size == @row_count
  claim every length in result { length > 0 }

  List.filled_by(
    @row_count,
    row => thread_per_width * leg_width(@flare, middle_of_row(row, @row_count)),
  )
}

// The thread in the row that covers this height.
pub fn Trousers.row_at(self, height: Height) -> Length {
  require height < waist

  @rows()[height * @row_count / waist]
}

// Widening the legs never costs him thread.
pub proof fn wider_legs_hold_more(narrow: Trousers, wide: Trousers) {
  require narrow.row_count == wide.row_count and narrow.flare <= wide.flare
  claim every row in 0..narrow.row_count { narrow.rows()[row] <= wide.rows()[row] }
}
