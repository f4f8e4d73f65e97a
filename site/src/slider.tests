import test_tabs { BrowserTab, css, open_tab, wait }
import ./controls { evening_slider, open_mid_speech, setting_sliders }
import ./reading { check_gives_out }

with test_tabs

const legs = "Width of the legs"
const sliders = setting_sliders + [evening_slider]

test "on a phone, a swipe up from each slider only scrolls, and a tap or a slide still moves one" {
  set_time_limit(120s)
  tab = open_tab("/")
  tab.resize(390, 800)
  before = tab.screen()
  for slider in sliders {
    right_end = tab.bounding_box(slider).width - 3.0
    tab.finger_down(slider, right_end, 13.0)
    tab.finger_move(slider, right_end, 13.0 - 150.0)
    tab.finger_up()
    expect tab.bounding_box(css("main")).y < -100.0
    tab.scroll_by(css(".bar"), 0.0, -1000.0)
  }

  expect tab.screen() == before and tab.address() == "/"
  expect sliders.map(slider => tab.value(slider)) == ["2", "32", "7", "0"]
  check_gives_out(tab, "mother", "6.3 m")

  thumb = tab.bounding_box(legs).width - 3.0
  tab.finger_down(legs, thumb, 13.0)
  tab.finger_up()
  expect tab.texts(css(".reading"))[0] == "flares"
  expect tab.has_text(css(".verdict"), "still wearing 6.6 m")
  tab.finger_down(legs, thumb, 13.0)
  tab.finger_move(legs, 3.0, 13.0)
  tab.finger_up()
  expect tab.texts(css(".reading"))[0] == "drainpipes"
}

type Gesture =
  | scroll
  | slanting_scroll
  | wobbling_scroll
  | interrupted
  | pinch
  | pinch_from_here
  | pinch_from_elsewhere
  | second_finger_rests

const elsewhere = css("h1")

// Starts a gesture at a point of a control, and leaves finger 1 on it unless it's interrupted.
fn begin(tab: BrowserTab, gesture: Gesture, control: Str, x: F64, y: F64) {
  if gesture is :pinch_from_elsewhere | :second_finger_rests {
    tab.finger_down(elsewhere, 50.0, 10.0, finger: 2)
  }

  tab.finger_down(control, x, y)
  match gesture {
    :scroll => tab.finger_move(control, x, y - 100.0)
    :slanting_scroll => tab.finger_move(control, x - 60.0, y - 100.0)
    :wobbling_scroll => {
      tab.finger_move(control, x - 8.0, y)
      tab.finger_move(control, x - 8.0, y - 60.0)
      tab.finger_move(control, x - 90.0, y - 60.0)
    }
    :interrupted => tab.cancel_touch()
    :pinch | :pinch_from_here | :pinch_from_elsewhere => {
      if gesture == :pinch { tab.finger_down(control, x + 30.0, y, finger: 2) }
      if gesture == :pinch_from_here { tab.finger_down(elsewhere, 50.0, 10.0, finger: 2) }
      tab.finger_move(control, x - 50.0, y)

      // The finger that's left doesn't become a slide.
      tab.finger_up(finger: 2)
      tab.finger_move(control, x - 90.0, y)
    }
    :second_finger_rests => tab.finger_up(finger: 2)
  }
}

fn end(tab: BrowserTab, gesture: Gesture) {
  if gesture != :interrupted { tab.finger_up() }
  tab.scroll_by(css(".bar"), 0.0, -1000.0)
}

test "no scroll or pinch changes anything, even for a moment, whichever control it starts on" {
  set_time_limit(120s)
  gesture = each(Gesture.all)
  tab = open_mid_speech()
  tab.resize(390, 800)
  before = tab.screen()
  expect tab.count(css("[type=range]")) == sliders.size
  for (control, y) in sliders.map(slider => (slider, 13.0)) + [(css(".graph"), 400.0)] {
    begin(tab, gesture, control, 130.0, y)
    expect tab.screen() == before
    end(tab, gesture)
    expect tab.screen() == before
  }

  // Nor does it leave a slider deaf.
  tab.press_in(legs, "right")
  expect tab.address().contains("legs=3")
}

test "he speaks on through a scroll or a pinch, and stops for a tap, a slide or the mouse" {
  set_time_limit(120s)
  tab = open_tab("/")
  tab.resize(390, 800)
  tab.set_frame_rate(2)
  tab.click("Let him speak")
  for gesture in [Gesture.scroll, :pinch] {
    begin(tab, gesture, evening_slider, 130.0, 13.0)
    end(tab, gesture)
  }

  wait(1s)
  expect tab.is_visible("Pause") and 1 <= (tab.value(evening_slider).to_int() else 0) <= 10

  middle = tab.bounding_box(evening_slider).width / 2.0
  match each("tap", "slide", "mouse") {
    "tap" => tab.tap(evening_slider)
    "slide" => {
      tab.finger_down(evening_slider, 20.0, 13.0)
      tab.finger_move(evening_slider, middle, 13.0)
    }
    else => {
      tab.hover(evening_slider)
      tab.pointer_down()
    }
  }

  expect tab.is_visible("Let him speak")
  expect 198 <= (tab.value(evening_slider).to_int() else 0) <= 202
}
