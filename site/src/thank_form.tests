import test_tabs { BrowserTab, css, open_tab, role }
import ./controls {
  evening_slider, open_thanking, stitch_in, thank, unpick_all_five, wait_for_other_guests_buttons,
}
import ./measuring { loops_match, thread_in, thread_in_trousers }
import ./reading { check_gives_out, heard, names_on_graph, used }
import ./samples { ann, ann_briefly, gran, nearly_12_m, tom }
import ./visit { open_after }

with test_tabs

test "a paragraph that's added is like any other, and the thread used stays the same" {
  tab = open_after([:drag(200)])
  tab.click("Thank someone")
  tab.type("Who", "Ann")
  tab.type("What he says", ann_briefly.text)
  expect tab.is_visible("This takes 3.0 m.")
  tab.click("Stitch it in")
  expect used(tab) == "19.9 m"
  expect names_on_graph(tab)[5..] == ["cat", "Ann", "mother"]
  expect tab.has_text(css(".notes"), "These 98 words need 49.3 m")
  check_gives_out(tab, "drove", "9.4 m")
  expect tab.has_text(css(".verdict"), "He never gets to her.")
  tab.click("Unpick Ann")
  check_gives_out(tab, "mother", "6.3 m")
  expect tab.count(css(".unpicked")) == 7
}

test "the cost shows while there are words that can be stitched" {
  tab = open_tab("/")
  tab.click("Thank someone")
  for (text, is_shown) in [("I", true), ("I &", false), (" I’m ", true), ("  ", false)] {
    tab.type("What he says", text)
    expect tab.has_text(css("form"), "This takes") == is_shown
  }
}

test "with three, even unpicked, the button is disabled and the page says why" {
  tab = open_thanking([ann, tom])
  expect tab.is_enabled("Thank someone") and not tab.is_visible(css("#full"))
  thank(tab, gran)
  tab.click("Unpick Tom")
  expect tab.is_disabled("Thank someone") and tab.has_text(css("#full"), "only three")
}

test "with all five of his own unpicked, rambling less helps only once he's born at dawn" {
  tab = open_thanking([ann, tom, gran])
  unpick_all_five(tab)
  tab.type("Width of the legs", "0")
  tab.type("Fineness of the knit", "24")
  tab.type("How much he rambles", "6")
  expect tab.texts(css(".verdict > *")) == [
    "The thread gives out at “yours”, 1.0 m short.",
    "So near. Widen the legs, knit them finer or unpick someone.",
  ]
  tab.type("How much he rambles", "7")
  expect tab.texts(css(".verdict > *")) == [
    "The thread gives out at “Every”, 2.8 m short.",
    "So near. Widen the legs, knit them finer, ramble less or unpick someone.",
  ]
}

test "what's typed is tidied, and stitched with its accents" {
  tab = open_after([:widen(10), :drag(400)])
  tab.click("Thank someone")
  stitch_in(tab, "Zoë", "  Zoë   O’Neill-Díaz, for 25 years!  ")
  expect heard(tab).contains("No matter. Zoë O'Neill-Díaz, for 25 years! And finally,")
  expect tab.count(css(".word.done")) == 91 + 5
  expect thread_in(tab, "[data-word='Zoë'] .strand") > F64(cost("Zoe"))
}

test "a refusal says why, keeps what was typed, and leaves the speech alone" {
  tab = open_thanking([ann])
  before = heard(tab)
  tab.click("Thank someone")
  for (name, text, why, field) in [
    ("   ", "Hi.", "“Who” is empty", "Who"),
    (" Al ", "   ", "“What he says” is empty", "What he says"),
    ("Al", "Tom & Ann 🙂", "“&”", "What he says"),
    ("Great-Aunt Jo", "Hi.", "over 12 characters", "Who"),
    ("Mother", "Hi.", "has that name", "Who"),
    ("ann", " It’s  me. ", "has that name", "Who"),
    ("Al", "MMMMMMMMMMMMMMMMMMMMM", "over 20 characters", "What he says"),
  ] {
    stitch_in(tab, name, text)
    expect tab.has_text(role(:alert), why) and tab.is_focused(field)
    expect tab.value("Who") == name and tab.value("What he says") == text
    expect heard(tab) == before
  }
}

test "a paragraph may take 12 m and no more, so flares still buy it" {
  tab = open_after([:knit(24)])
  tab.click("Thank someone")
  stitch_in(tab, "Wife", "{nearly_12_m} i.")
  expect tab.has_text(role(:alert), "4 mm over 12 m")
  stitch_in(tab, "Wife", "{nearly_12_m} i")
  expect tab.texts(css(".notes b"))[2..4] == ["12.2 m", "12.0 m"]
}

test "Cancel and Escape add nothing, give the focus back, and leave the next form empty" {
  tab = open_tab("/")
  before = tab.screen()
  tab.press_in("Thank someone", "enter")
  expect tab.is_focused("Who")
  tab.type("Who", "Al")
  tab.type("What he says", "Hi.")
  if each(true, false) { tab.click("Cancel") } else { tab.press("escape") }
  expect tab.screen() == before and tab.is_focused("Thank someone")
  tab.press("enter")
  expect tab.value("Who") == "" and tab.value("What he says") == ""
}

fn is_wearing(tab: BrowserTab, length: Int) -> Bool { loops_match(thread_in_trousers(tab), length) }

test "an evening that's at its end stays there as a paragraph is reworded and removed" {
  tab = open_thanking([ann_briefly])
  tab.click("Unpick the agent")
  tab.click("Unpick the rivals")
  tab.type(evening_slider, "400")
  expect is_wearing(tab, 1653) and tab.has_text(css(".verdict"), "a scrap to spare")

  tab.click("Reword Ann")
  expect tab.value("Who") == "Ann" and tab.value("What he says") == ann_briefly.text
  stitch_in(tab, "Ann", ann.text)
  expect tab.value(evening_slider) == "400"
  expect tab.count(css("[aria-label*='only his undershorts']")) == 1
  check_gives_out(tab, "yours", "70 cm")

  tab.click("Remove Ann")
  expect is_wearing(tab, 4751) and tab.has_text(css(".verdict"), "plenty to spare")
}

test "a guest who's added again goes last, and one who's reworded stays put, and unpicked" {
  tab = open_thanking([ann, tom, gran])
  tab.click("Remove Tom")
  thank(tab, tom)
  expect names_on_graph(tab)[5..] == ["cat", "Ann", "Gran", "Tom", "mother"]

  wait_for_other_guests_buttons()
  tab.click("Unpick Gran")
  tab.click("Reword Gran")
  stitch_in(tab, "Nan", "Hi, Nan.")
  tab.click("Restore Nan")
  expect names_on_graph(tab)[5..] == ["cat", "Ann", "Nan", "Tom", "mother"]
  expect heard(tab).contains("in the car. Hi, Nan. Tom lent")
}

test "while one guest is being reworded, nobody can be added, reworded or removed" {
  tab = open_thanking([ann, tom])
  before = tab.screen()
  tab.click("Reword Tom")
  tab.type("What he says", "Never mind.")
  expect ["Thank someone", "Reword Ann", "Remove Ann", "Remove Tom"].all(it => tab.is_disabled(it))
  tab.click("Cancel")
  expect tab.screen() == before
}

test "the focus is never left on a button that's disabled or gone" {
  tab = open_thanking([ann, tom, gran])
  expect tab.is_focused("Reword Gran")
  tab.press_in("Reword Ann", "enter")
  tab.press("enter")
  expect tab.is_focused("Reword Ann")
  tab.press("tab")
  tab.press("enter")
  expect tab.count("Remove Ann") == 0 and tab.is_focused("Thank someone")
}

test "the form opens in sight, covers no words, and stays in sight when it refuses" {
  set_time_limit(120s)
  (width, height) = each((320, 700), (900, 620), (1280, 800))
  tab = open_thanking([ann])
  tab.resize(width, height)
  for button in ["Thank someone", "Stitch it in"] {
    tab.click(button)
    form = tab.bounding_box(css("form"))
    expect form.y >= 0.0 and form.y + form.height <= F64(height)
    expect not tab.bounding_boxes(css(".word, .verdict, .bar")).any(part => part.overlaps(form))
    expect not tab.overflows_horizontally(css("html"))
  }
}

test "thread that a removal gave back isn't used again when someone is added" {
  tab = open_thanking([ann])
  tab.type("Width of the legs", "10")
  tab.type(evening_slider, "390")
  tab.click("Remove Ann")
  expect used(tab) == "46.2 m"
  thank(tab, tom)
  expect used(tab) == "46.2 m"
}
