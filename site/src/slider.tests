import test_tabs { BrowserTab, css, open_tab }
import ./measuring { evening_slider }

with test_tabs

const legs = "Width of the legs"
const sliders: List<Text> = [legs, "Fineness of the knit", "How much he rambles", evening_slider]

test "on a phone, a swipe up from each slider only scrolls, and a tap or a slide still moves one" {
  set_time_limit(120s)
  tab = open_tab("/")
  tab.resize(390, 800)
  before = tab.screen()
  for slider in sliders {
    right_end = tab.bounding_box(slider).width - 3.0
    tab.finger_down(slider, right_end, 13.0)
    tab.finger_move(slider, right_end, 13.0 - 150.0)
    tab.finger_up()
    expect tab.bounding_box(css("main")).y < -100.0
    tab.scroll_by(css(".bar"), 0.0, -1000.0)
  }

  expect tab.screen() == before and tab.address() == "/"
  expect sliders.map(slider => tab.value(slider)) == ["2", "32", "7", "0"]
  expect tab.texts(css(".verdict strong")) == ["The thread gives out at “mother”, 6.3 m short."]

  thumb = tab.bounding_box(legs).width - 3.0
  tab.finger_down(legs, thumb, 13.0)
  tab.finger_up()
  expect tab.texts(css(".reading"))[0] == "flares"
  expect tab.has_text(css(".verdict"), "still wearing 6.6 m")
  tab.finger_down(legs, thumb, 13.0)
  tab.finger_move(legs, 3.0, 13.0)
  tab.finger_up()
  expect tab.texts(css(".reading"))[0] == "drainpipes"
}
