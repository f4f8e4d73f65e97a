// Sets the trousers against the speech. The man, the graph and the words are all drawn from one
// Scene, which is how they agree.
import ./thread { Length, Place, place_of, share_out }

// The hem's height is counted in thousandths of a row.
pub const steps_per_row = 1000

// The thread in each row of the trousers, and the thread that each word needs.
pub data Evening { rows: List<Length>, words: List<Length> }

pub type Outcome = finishes(spare: Int) | gives_out(knot: Place, short_by: Int)

pub fn Evening.supply(self) -> Length { @rows.sum() }
pub fn Evening.need(self) -> Length { @words.sum() }

// The evening ends with the speech or with the thread, whichever ends first.
pub fn Evening.length(self) -> Length { min(@supply(), @need()) }

pub fn Evening.outcome(self) -> Outcome {
  claim match result {
    :finishes(spare) => spare >= 0 and @words.sum() + spare == @rows.sum()
    :gives_out(_, short_by) => short_by > 0 and @rows.sum() + short_by == @words.sum()
  }

  // The knot is inside a word, and the speech before it takes all the thread that there is.
  claim if result is :gives_out(knot, _) {
    knot.piece < @words.size
      and knot.along < @words[knot.piece]
      and @words[..knot.piece].sum() + knot.along == @rows.sum()
  }

  match place_of(@words, @supply()) {
    some(knot) => :gives_out(knot, @need() - @supply())
    none => :finishes(@supply() - @need())
  }
}

// How high the hem is once `drawn` millimetres have been pulled out of these rows.
pub fn hem_after(rows: [Length], drawn: Length) -> Int {
  place = place_of(rows, drawn) else return rows.size * steps_per_row
  place.piece * steps_per_row + place.along * steps_per_row / rows[place.piece]
}

// One moment of the evening. Only `scene_at` can make one.
pub type Scene {
  // How much has been pulled out of each row, and how much is laid in each word.
  pub readonly lost: List<Length>,
  pub readonly laid: List<Length>,
  // How much is still in the trousers.
  pub readonly worn: Length,
  // Where the thread leaves the trousers, and where it enters the speech.
  pub readonly loose_end: Place?,
  pub readonly needle: Place?,
  pub readonly hem: Int,
}
  claim @lost.sum() == @laid.sum()

// The scene once he has said `said` millimetres of the speech, or as much of that as he can.
pub fn Evening.scene_at(self, said: Length) -> Scene {
  claim result.laid.sum() == min(said, min(@rows.sum(), @words.sum()))
  claim result.worn + result.lost.sum() == @rows.sum()
  claim is_used_up_to(@rows, result.lost, result.loose_end)
  claim is_used_up_to(@words, result.laid, result.needle)

  // There's a loose end for as long as there are trousers, and a needle while there's more to say.
  claim (result.loose_end is none) == (result.lost.sum() == @rows.sum())
  claim (result.needle is none) == (result.laid.sum() == @words.sum())

  claim result.hem / steps_per_row == (result.loose_end?.piece else @rows.size)
  claim result.hem % steps_per_row == match result.loose_end {
    some(end) => result.lost[end.piece] * steps_per_row / @rows[end.piece]
    none => 0
  }

  // The forecast comes true. At the end of the evening, either the needle is at the knot and the
  // trousers are gone, or every word is stitched and he's wearing what was to spare.
  claim said < min(@rows.sum(), @words.sum()) or match @outcome() {
    :gives_out(knot, _) => result.needle == knot and result.loose_end is none
    :finishes(spare) => result.needle is none and @rows.sum() - result.lost.sum() == spare
  }

  drawn = min(said, @length())
  Scene {
    lost: share_out(@rows, drawn),
    laid: share_out(@words, drawn),
    worn: @supply() - drawn,
    loose_end: place_of(@rows, drawn),
    needle: place_of(@words, drawn),
    hem: hem_after(@rows, drawn),
  }
}

// Every piece before the place is wholly used, and none after it is touched.
spec fn is_used_up_to(pieces: [Length], used: [Length], end: Place?) -> Bool {
  used.size == pieces.size and every i in 0..pieces.size {
    used[i] == match end {
      some(place) if i == place.piece => place.along
      some(place) if i > place.piece => 0
      else => pieces[i]
    }
  }
}

pub proof fn hem_never_drops(rows: [Length], earlier: Length, later: Length) {
  require earlier <= later
  claim hem_after(rows, earlier) <= hem_after(rows, later)
}
