// The slider cuts an evening of any length into the same number of notches.
import ./thread { Length }

pub const last_notch = 400

// Where the thumb is once he has said this much.
pub fn notch_at(said: Length, length: Length) -> Int {
  require said <= length and length > 0

  // A thumb can't be pushed past an end, so it mustn't get there while there's further to go.
  claim (result == 0) == (said == 0)
  claim (result == last_notch) == (said == length)

  // It's always less than a notch from the moment that it stands for.
  claim (result - 1) * length < said * last_notch < (result + 1) * length

  if said == 0 { return 0 }
  if said == length { return last_notch }
  nearest = (said * last_notch + length / 2) / length
  nearest.clamp(1, last_notch - 1)
}

pub fn said_at(notch: Size, length: Length) -> Length {
  // The ends of the slider are the ends of the evening.
  claim if notch == 0 { result == 0 }
  claim if notch == last_notch { result == length }

  notch * length / last_notch
}
