// Helpers that read what the page says, and see what's in sight.
import test_tabs { BrowserTab, css, role }
import ./controls { evening_slider }
import ./measuring { attribute_of }

pub fn headline(tab: BrowserTab) -> Text {
  [text] = tab.texts(css(".verdict strong")) else panic("there isn't just one headline")
  text
}

pub fn check_gives_out(tab: BrowserTab, word: Str, short_by: Str) {
  expect headline(tab) == "The thread gives out at “{word}”, {short_by} short."
}

// The figure on both sides of the account.
pub fn used(tab: BrowserTab) -> Text {
  [lost, laid] = tab.texts(css(".account b")) else panic("the account hasn't two sides")
  expect lost == laid
  lost
}

pub fn names_on_graph(tab: BrowserTab) -> List<Text> { tab.texts(css(".band text")) }

pub fn check_last_names(tab: BrowserTab, names: Str) {
  expect names_on_graph(tab).join(" ").ends_with(names)
}

// The speech as a screen reader has it.
pub fn heard(tab: BrowserTab) -> Text { attribute_of(tab, ".speech > svg", "aria-label") }

// What a screen reader says of the evening's slider.
pub fn position_in_speech(tab: BrowserTab) -> Text? {
  tab.attribute(evening_slider, "aria-valuetext")
}

pub fn is_described_with(tab: BrowserTab, hems: Str) -> Bool {
  tab.is_visible(role(:img, "A man in a tailcoat at a lectern, with {hems}"))
}

// The control has the focus, and is in the window and clear of the labels that stick to it.
pub fn check_focus(tab: BrowserTab, control: Str, window_height: Int) {
  expect tab.is_focused(control)
  box = tab.bounding_box(css(":focus"))
  expect box.y >= 0.0 and box.y + box.height <= F64(window_height)
  for label in tab.bounding_boxes(css(".verdict, .bar:not(:focus-within)")) {
    expect not label.overlaps(box)
  }
}

// No button is over a word, his mother or another button, and the page doesn't scroll sideways.
pub fn check_buttons_cover_nothing(tab: BrowserTab) {
  expect not tab.overflows_horizontally(css("html"))
  buttons = tab.bounding_boxes(css(".panels button, .mother"))
  words = tab.bounding_boxes(css(".word"))
  for i, button in buttons {
    expect not (buttons[..i] + words).any(other => other.overlaps(button))
  }
}
