// A slider that a finger can scroll past. The browser's own jumps to a finger as soon as it lands,
// so that only gets to answer the mouse and the keys.
import ./grip

// This is the button's width in style.css. Its middle stops half of that short of each end.
const thumb_pixels = 24.0

pub view Slider(notch: Int, low: Int, high: Int, on.slide: Int, on.take_hold, ...input) {
  // The browser goes on sliding after it has cancelled a pointer, until the touch ends.
  var is_touched = false

  fn follow(event: PointerEvent) {
    on.take_hold()
    if not grip.can_scroll(event) { return }
    along = (event.x - thumb_pixels / 2.0) / (event.width - thumb_pixels)
    under_finger = low + (along * F64(high - low)).round().to_int_clamped(0, high - low)
    if under_finger != notch { on.slide(under_finger) }
  }

  <input
    ...
    type="range"
    min={low}
    max={high}
    value={notch}
    style.--filled="{(notch - low) * 100 / (high - low)}%"
    on.input={if not @is_touched { on.slide(value) }}
    on.touchstart={@is_touched = true}
    on.touchend={@is_touched = false}
    on.touchcancel={@is_touched = false}
    on.pointerdown={if grip.press(event) { follow(event) }}
    on.pointermove={if grip.move(event) { follow(event) }}
    on.pointerup={if grip.lift(event) { follow(event) }}
    on.pointercancel={grip.cancel()}
  />
}
