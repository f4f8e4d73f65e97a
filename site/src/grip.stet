// Tells a tap or a slide, which moves the graph or a slider, from a scroll or a pinch, which
// doesn't. A control passes on its pointer's events, and is told whether to follow each one.
//
// The graph and the slider each name the four events in their own markup, since no view can be both
// an <svg> and an <input>. Listeners added from here won't do. Stet holds back a slider's new value
// unless one of its own handlers set it, so the thumb wouldn't follow a pen.
import browser { window }
import ./geometry { Point, point }

// A browser has taken a finger over for scrolling, if it's going to, within this many pixels.
const drift_pixels = 16.0

// The pointer that's on a control, and where in the window it landed.
data Grip { pointer: Int, landing: Point, is_sliding: Bool }

var grip: Grip? = none

pub fn can_scroll(event: PointerEvent) -> Bool { event.touch or event.pen }

// A finger that has only just landed may be about to scroll the page.
pub fn press(event: PointerEvent) -> Bool {
  landing = point(event.client_x, event.client_y)
  held = Grip { pointer: event.id, landing, is_sliding: not can_scroll(event) }
  @grip = if event.button == 0 { held } else { none }
  move(event)
}

pub fn move(event: PointerEvent) -> Bool {
  held = @grip else return false
  if held.pointer != event.id { return false }
  moved = point(event.client_x, event.client_y) - held.landing
  is_sliding = held.is_sliding or moved.x.abs() > max(drift_pixels, moved.y.abs())
  @grip = Grip { ..held, is_sliding }
  is_sliding
}

pub fn lift(event: PointerEvent) -> Bool {
  was_held = @grip?.pointer == event.id
  cancel()
  was_held
}

pub fn cancel() { @grip = none }

// Either finger of a pinch may land anywhere. The window hears a press after the control has.
task watch_for_pinches {
  window.on_pointerdown(event => if not event.is_primary { cancel() })
  await until false
}
