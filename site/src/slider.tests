import test_tabs { css, open_tab, wait }
import ./controls { evening_slider, open_mid_speech, setting_sliders }
import ./gestures { Gesture }
import ./reading { check_gives_out }

with test_tabs

const legs = "Width of the legs"
const sliders = setting_sliders + [evening_slider]

test "on a phone, a swipe up from each slider only scrolls, and a tap or a slide still moves one" {
  set_time_limit(120s)
  tab = open_tab("/")
  tab.resize(390, 800)
  before = tab.screen()
  for slider in sliders {
    right_end = tab.bounding_box(slider).width - 3.0
    tab.finger_down(slider, right_end, 13.0)
    tab.finger_move(slider, right_end, 13.0 - 150.0)
    tab.finger_up()
    expect tab.bounding_box(css("main")).y < -100.0
    tab.scroll_by(css(".bar"), 0.0, -1000.0)
  }

  expect tab.screen() == before and tab.address() == "/"
  expect sliders.map(slider => tab.value(slider)) == ["2", "32", "7", "0"]
  check_gives_out(tab, "mother", "6.3 m")

  thumb = tab.bounding_box(legs).width - 3.0
  tab.finger_down(legs, thumb, 13.0)
  tab.finger_up()
  expect tab.texts(css(".reading"))[0] == "flares"
  expect tab.has_text(css(".verdict"), "still wearing 6.6 m")
  tab.finger_down(legs, thumb, 13.0)
  tab.finger_move(legs, 3.0, 13.0)
  tab.finger_up()
  expect tab.texts(css(".reading"))[0] == "drainpipes"
}

test "no scroll or pinch changes anything, even for a moment, whichever control it starts on" {
  set_time_limit(120s)
  gesture = each(Gesture.all)
  tab = open_mid_speech()
  tab.resize(390, 800)
  before = tab.screen()
  expect tab.count(css("[type=range]")) == sliders.size
  for (control, y) in sliders.map(slider => (slider, 13.0)) + [(css(".graph"), 400.0)] {
    gesture.begin(tab, control, 130.0, y)
    expect tab.screen() == before
    gesture.end(tab)
    expect tab.screen() == before
  }

  // Nor does it leave a slider deaf.
  tab.press_in(legs, "right")
  expect tab.address().contains("legs=3")
}

test "he speaks on through a scroll or a pinch, and stops for a tap, a slide or the mouse" {
  set_time_limit(120s)
  tab = open_tab("/")
  tab.resize(390, 800)
  tab.set_frame_rate(2)
  tab.click("Let him speak")
  for gesture in [Gesture.scroll, :pinch] {
    gesture.begin(tab, evening_slider, 130.0, 13.0)
    gesture.end(tab)
  }

  wait(1s)
  expect tab.is_visible("Pause") and 1 <= (tab.value(evening_slider).to_int() else 0) <= 10

  middle = tab.bounding_box(evening_slider).width / 2.0
  match each("tap", "slide", "mouse") {
    "tap" => tab.tap(evening_slider)
    "slide" => {
      tab.finger_down(evening_slider, 20.0, 13.0)
      tab.finger_move(evening_slider, middle, 13.0)
    }
    else => {
      tab.hover(evening_slider)
      tab.pointer_down()
    }
  }

  expect tab.is_visible("Let him speak")
  expect 198 <= (tab.value(evening_slider).to_int() else 0) <= 202
}
