import test_tabs { css, open_tab }
import ./controls { evening_slider }
import ./reading { position_in_speech, used }
import ./samples { ann_briefly }

with test_tabs

test "the speech goes below him at 899 pixels and comes back, keeping his place and the form" {
  set_time_limit(120s)
  tab = open_tab("/")
  tab.resize(1280, 800)
  tab.type(evening_slider, "200")
  tab.click("Thank someone")
  tab.type("Who", "Ann")
  tab.type("What he says", ann_briefly.text)
  for (width, is_beside) in [(900, true), (899, false), (900, true)] {
    tab.resize(width, 800)
    (stage, speech) = (tab.bounding_box(css(".stage")), tab.bounding_box(css(".speech")))
    expect (speech.y == stage.y) == is_beside and (speech.x == stage.x) != is_beside
    expect tab.value("Who") == "Ann" and tab.value("What he says") == ann_briefly.text
    expect tab.is_visible("This takes 3.0 m.")
    expect used(tab) == "19.9 m" and position_in_speech(tab) == "Word 40 of 91: were"
  }
}

test "paper has the wide layout, and a phone gets its own back, scrolled as it was" {
  set_time_limit(120s)
  tab = open_tab("/")
  tab.resize(390, 800)
  tab.scroll_by(css(".bar"), 0.0, 600.0)
  before = tab.bounding_boxes(css(".stage, .speech"))
  tab.set_printing(true)
  expect tab.bounding_box(css(".speech")).y == tab.bounding_box(css(".stage")).y
  tab.set_printing(false)
  expect tab.bounding_boxes(css(".stage, .speech")) == before
}
