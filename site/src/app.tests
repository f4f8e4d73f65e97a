import test_tabs { css, open_tab, role }
import ./measuring { evening_slider, thread_in_words }

with test_tabs

test "the title is stitched" {
  tab = open_tab("/")
  expect tab.is_visible(role(:img, "And Finally, My Mother"))
}

test "dragging through the evening stitches as much as the account says" {
  tab = open_tab("/")
  tab.type(evening_slider, "0")
  expect tab.texts(css(".account b")) == ["0 cm", "0 cm"]
  expect thread_in_words(tab) == 0.0

  // The trousers start with just under 40 m.
  tab.type(evening_slider, "200")
  expect tab.texts(css(".account b")) == ["19.9 m", "19.9 m"]
  expect (thread_in_words(tab) - 19_980.0).abs() < 200.0
}
