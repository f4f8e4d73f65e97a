// When a guest is removed or moved, another guest's button can come under the finger. So for a
// second, those don't answer a click or a tap.

const wait_ms = 1000.0

// A guest is known by name, since their seat changes. The time is the press's own, because on a
// busy page its handler can run well after it.
data Shift { guest: Text, time_stamp: F64 }

var last_shift: Shift? = none

fn is_by_key(press: PointerEvent) -> Bool { press.click_count == 0 }

// `press` has removed or moved this guest.
pub fn note_shift(guest: Str, press: PointerEvent) {
  if not is_by_key(press) { @last_shift = Shift { guest, time_stamp: press.time_stamp } }
}

pub fn note_new_name(before: Str, after: Str) {
  if @last_shift is some(shift) and shift.guest == before {
    @last_shift = Shift { ..shift, guest: after }
  }
}

// Whether a press on one of this guest's buttons has to do nothing.
pub fn is_ignored(guest: Str, press: PointerEvent) -> Bool {
  shift = @last_shift else return false
  not is_by_key(press) and guest != shift.guest and press.time_stamp - shift.time_stamp < wait_ms
}
