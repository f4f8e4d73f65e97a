import test_tabs { css, open_tab, role, wait }
import ./controls { evening_slider, open_thanking, setting_sliders }
import ./measuring { is_within_bound, thread_in_trousers, thread_in_words }
import ./reading {
  check_focus, check_gives_out, headline, is_described_with, position_in_speech, used,
}
import ./samples { ann }

with test_tabs

test "the title is stitched" {
  tab = open_tab("/")
  expect tab.is_visible(role(:img, "And Finally, My Mother"))
}

test "the page opens at his ankle, and waits there" {
  tab = open_tab("/")
  tab.resize(1280, 800)
  wait(2s)
  expect setting_sliders.map(slider => tab.value(slider)) == ["2", "32", "7"]
  expect tab.value(evening_slider) == "0"
  expect used(tab) == "0 cm"
  expect is_described_with(tab, "his hems at his ankles")
  expect tab.is_visible("Let him speak")
}

test "the example in README.md gets him to his mother" {
  tab = open_tab("/")
  check_gives_out(tab, "mother", "6.3 m")
  tab.click("Unpick the agent")
  expect headline(tab) == "The thread lasts, with a scrap to spare."
  tab.type(evening_slider, "400")
  expect position_in_speech(tab) == "The end of the speech"
  expect tab.has_text(css(".verdict"), "still wearing 4 cm of her wool")
  tab.click("Copy link")
  link = tab.copied() else panic("nothing was copied")
  expect link.ends_with("/#v=1&legs=2&rows=32&ramble=7&unpicked=agent&check=f09976d5")
}

test "dragging through the evening stitches as much as the account says" {
  tab = open_tab("/")
  tab.type(evening_slider, "0")
  expect used(tab) == "0 cm"
  expect thread_in_words(tab) == 0.0

  // The trousers start with just under 40 m.
  tab.type(evening_slider, "200")
  expect used(tab) == "19.9 m"
  expect (thread_in_words(tab) - 19_980.0).abs() < 200.0
}

test "later in the evening, the drawn trousers lose what the words gain, to within 1%" {
  (flare, rows) = each(("0", "24"), ("2", "32"), ("10", "45"))
  tab = open_tab("/")
  tab.type("Width of the legs", flare)
  tab.type("Fineness of the knit", rows)
  tab.type(evening_slider, "0")
  whole = thread_in_trousers(tab)
  for notch in ["37", "211", "400"] {
    tab.type(evening_slider, notch)
    laid = thread_in_words(tab)
    expect (whole - thread_in_trousers(tab) - laid).abs() < laid / 100.0
  }
}

test "in the first few words, where 1% is too little, they agree to within 1% plus 6 mm" {
  tab = open_tab("/")
  tab.type(evening_slider, "0")
  whole = thread_in_trousers(tab)
  for notch in 1..=12 {
    tab.type(evening_slider, "{notch}")
    used = notch * 39_970 / 400
    expect is_within_bound(whole - thread_in_trousers(tab), thread_in_words(tab), used)
  }
}

test "each slider says what it's set to" {
  tab = open_tab("/")
  expect tab.texts(css(".reading")) == ["slim", "aran, 32 rows", "long-winded"]
  tab.type("Width of the legs", "10")
  tab.type("Fineness of the knit", "45")
  tab.type("How much he rambles", "0")
  expect tab.texts(css(".reading")) == ["flares", "fine, 45 rows", "to the point"]
  expect tab.count(css(".course")) == 45
  expect tab.count(css(".word")) == 5 + 9 + 5 + 6 + 9 + 10 + 15
}

test "he keeps his undershorts all evening, and his dignity at the end" {
  tab = open_tab("/")
  for (notch, mood, hems) in [
    ("0", "assured", "his hems at his ankles"),
    ("200", "puzzled", "his hems on his thighs"),
    ("390", "anxious", "a scrap of trousers above his undershorts"),
    ("400", "dignified", "only his undershorts and his dignity"),
  ] {
    tab.type(evening_slider, notch)
    expect tab.attribute(css(".man"), "data-mood") == mood
    expect is_described_with(tab, hems)
    expect tab.is_visible(css(".undershorts"))
  }

  expect thread_in_trousers(tab) == 0.0
}

test "the page fits the window, and the needle finds the knot, at any width" {
  tab = open_tab("/")
  tab.type(evening_slider, "400")
  for width in [320, 390, 899, 900, 1280] {
    tab.resize(width, 800)
    expect not tab.overflows_horizontally(css("html"))
    needle = tab.bounding_box(css(".needle"))
    knot = tab.bounding_box(css(".speech .bead"))
    expect knot.x < needle.x < knot.x + knot.width
    expect knot.y < needle.y + needle.height < knot.y + knot.height
  }
}

test "on a small laptop, the graph's names, the last line and his mother are above the bar" {
  tab = open_tab("/")
  tab.resize(1366, 650)
  bar = tab.bounding_box(css(".bar"))
  parts = tab.bounding_boxes(css(".band text, .word, .mother"))
  expect parts.size == 7 + 91 + 1
  for part in parts { expect part.y + part.height < bar.y }
}

test "side by side, both panels are wholly above the bar in any window from 620 pixels high" {
  set_time_limit(120s)
  tab = open_tab("/")
  width = each(900, 1366, 2560)
  for height in [620, 650, 680, 700, 720, 760, 800, 950, 1050] {
    tab.resize(width, height)
    [stage, speech, button, bar] =
      tab.bounding_boxes(css(".stage, .speech, #thank, .bar")) else panic("a part is missing")

    // Where the window has room to spare, they meet the bar, to within a browser's rounding.
    expect max(stage.y + stage.height, speech.y + speech.height) < bar.y + 0.1
    expect button.y + button.height < bar.y
  }
}

test "nothing that someone does at random breaks it" {
  set_time_limit(120s)
  open_tab("/").run_random_steps(40)
}

const tab_order = setting_sliders + [
  "Unpick the committee",
  "Unpick the agent",
  "Unpick the rivals",
  "Unpick the teacher",
  "Unpick the cat",
  "Thank someone",
  "Copy link",
  "Let him speak",
  evening_slider,
]

test "Tab reaches every control, forward and back, and the one with the focus is in sight" {
  set_time_limit(120s)
  (width, height) = each((320, 640), (390, 700), (320, 256), (640, 400), (844, 390), (1280, 400))
  tab = open_tab("/")
  tab.resize(width, height)
  for control in tab_order {
    tab.press("tab")
    check_focus(tab, control, height)
  }

  for control in reverse tab_order[..tab_order.size - 1] {
    tab.press("shift+tab")
    check_focus(tab, control, height)
  }
}

test "tabbing into the bar, which is always in sight, doesn't scroll the man away" {
  (width, height) = each((390, 700), (1280, 800))
  tab = open_tab("/")
  tab.resize(width, height)
  tab.focus("Copy link")
  stage = tab.bounding_box(css(".stage"))
  for key in ["tab", "tab", "right"] { tab.press(key) }
  expect tab.is_focused(evening_slider)
  expect tab.bounding_box(css(".stage")).y == stage.y
}

test "Tab goes through a guest's buttons and the form, and keeps each in sight" {
  set_time_limit(120s)
  (width, height) = each((320, 700), (320, 256), (1280, 800))
  tab = open_thanking([ann])
  tab.resize(width, height)
  tab.focus("Unpick the cat")
  for (key, control) in [
    ("tab", "Unpick Ann"), ("tab", "Reword Ann"), ("tab", "Remove Ann"),
    ("tab", "Move Ann earlier"), ("tab", "Thank someone"), ("enter", "Who"),
    ("tab", "What he says"), ("tab", "Stitch it in"), ("tab", "Cancel"), ("enter", "Thank someone"),
  ] {
    tab.press(key)
    check_focus(tab, control, height)
  }
}
