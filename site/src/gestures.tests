// The ways to put a finger on a control without meaning to move it.
import test_tabs { BrowserTab, css }
import ./geometry { Point }

pub type Gesture =
  | scroll
  | scroll_slanting_left
  | scroll_slanting_right
  | wobbling_scroll
  | interrupted
  | pinch
  | pinch_by_second_finger
  | pinch_from_here
  | pinch_from_elsewhere
  | two_fingers_rest
  | finger_rests_elsewhere

const elsewhere = css("h1")

// Puts finger 1 on a point of a control. Given a drift, it lands that far off, and moves there.
pub fn land(tab: BrowserTab, control: Str, x: F64, y: F64, drift: Point?) {
  off = drift else return tab.finger_down(control, x, y)
  tab.finger_down(control, x + off.x, y + off.y)
  tab.finger_move(control, x, y)
}

// Starts a gesture at a point of a control, and leaves finger 1 on it unless it's interrupted.
pub fn Gesture.begin(self, tab: BrowserTab, control: Str, x: F64, y: F64, drift: Point? = none) {
  if self is :pinch_from_elsewhere | :finger_rests_elsewhere {
    tab.finger_down(elsewhere, 50.0, 10.0, finger: 2)
  }

  land(tab, control, x, y, drift)
  match self {
    :scroll => tab.finger_move(control, x, y - 100.0)
    :scroll_slanting_left => tab.finger_move(control, x - 60.0, y - 100.0)
    :scroll_slanting_right => tab.finger_move(control, x + 60.0, y - 100.0)
    :wobbling_scroll => {
      tab.finger_move(control, x - 8.0, y)
      tab.finger_move(control, x - 8.0, y - 60.0)
      tab.finger_move(control, x - 90.0, y - 60.0)
    }
    :interrupted => tab.cancel_touch()
    :pinch | :pinch_from_here | :pinch_from_elsewhere => {
      if self == :pinch { tab.finger_down(control, x + 30.0, y, finger: 2) }
      if self == :pinch_from_here { tab.finger_down(elsewhere, 50.0, 10.0, finger: 2) }
      tab.finger_move(control, x - 50.0, y)

      // The finger that's left doesn't become a slide.
      tab.finger_up(finger: 2)
      tab.finger_move(control, x - 90.0, y)
    }
    :pinch_by_second_finger | :two_fingers_rest => {
      tab.finger_down(control, x - 25.0, y, finger: 2)
      if self == :pinch_by_second_finger { tab.finger_move(control, x - 125.0, y, finger: 2) }
      tab.finger_up(finger: 2)
    }
    :finger_rests_elsewhere => tab.finger_up(finger: 2)
  }
}

// Lifts the finger, and scrolls back to the top.
pub fn Gesture.end(self, tab: BrowserTab) {
  if self != :interrupted { tab.finger_up() }
  tab.scroll_by(css(".bar"), 0.0, -1000.0)
}
