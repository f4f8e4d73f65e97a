// Adds, rewords, removes and moves guests. The form and the buttons all come through here, so they
// needn't know about his place in the evening, or the second that other guests' buttons wait.
import ./guests { Direction, Guests }
import ./playback
import ./sampler
import ./second_press
import ./wording { Wording }

pub fn add(wording: Wording) { alter(guests => guests.add(wording)) }

pub fn reword(seat: Size, wording: Wording) {
  old_name = sampler.guests.name_at(seat)
  alter(guests => guests.reword(seat, wording))
  second_press.note_new_name(old_name, wording.name)
}

pub fn remove(seat: Size, press: PointerEvent) { shift(seat, press, guests => guests.remove(seat)) }

// Returns their new seat.
pub fn move(seat: Size, direction: Direction, press: PointerEvent) -> Size {
  shift(seat, press, guests => guests.move(seat, direction))
}

// A change that takes a guest's buttons from under the press that made it.
fn shift<T>(seat: Size, press: PointerEvent, change: fn(edit Guests) -> T) -> T {
  second_press.note_shift(sampler.guests.name_at(seat), press)
  alter(change)
}

// He has used the same thread afterwards. A change that's refused leaves everything as it was.
fn alter<T, E>(change: fn(edit Guests) -> T fails E) -> T {
  used = playback.said
  outcome = sampler.edit_guests(change)
  playback.keep_using(used)
  outcome
}
