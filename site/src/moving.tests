// A visitor moves their paragraphs with Earlier and Later.
import test_tabs { css, open_tab }
import ./controls { evening_slider, open_thanking, stitch_in, thank, wait_for_other_guests_buttons }
import ./measuring { numbers, position_of, thread_in_trousers }
import ./reading {
  check_buttons_cover_nothing, check_focus, check_gives_out, check_last_names, heard,
  names_on_graph, position_in_speech, used,
}
import ./samples { ann, ann_briefly, gran, tom }
import ./wording { Wording }

with test_tabs

test "ahead of the cat, Ann is thanked in full, and the speech needs the same thread" {
  tab = open_thanking([ann_briefly])
  check_gives_out(tab, "drove", "9.4 m")
  tab.click("Move Ann earlier")
  check_gives_out(tab, "No", "9.4 m")
  expect tab.has_text(css(".notes"), "These 98 words need 49.3 m")
  check_last_names(tab, "teacher Ann cat mother")

  // The plot is 282 units wide, from x = 44, and spans the 49,392 mm of the speech.
  from = numbers(tab, "[data-topic=first_guest] rect", "x")[0] - 44.0
  to = from + numbers(tab, "[data-topic=first_guest] rect", "width")[0]
  expect [from, to].map(x => (x / 282.0 * 49_392.0).round()) == [29_863.0, 32_961.0]

  tab.type(evening_slider, "400")
  first = heard(tab).cut_text(ann_briefly.text).0.words().list().size + 1
  for i, word in ann_briefly.text.words().list() {
    expect tab.attribute(css(".word.done:nth-child({first + i})"), "data-word") == word
  }

  tab.click("Move Ann later")
  check_gives_out(tab, "drove", "9.4 m")
  expect tab.value(evening_slider) == "400"
}

test "Enter takes Ann up to the greeting and back to his mother, and his hems don't move" {
  tab = open_thanking([ann_briefly])
  tab.type(evening_slider, "200")
  expect position_in_speech(tab) == "Word 40 of 98: were"
  (before, worn) = (tab.screen(), thread_in_trousers(tab))
  tab.focus("Move Ann earlier")
  for _ in 0..5 { tab.press("enter") }
  expect heard(tab).contains("I was born at dawn. {ann_briefly.text} I thank the committee")
  expect tab.is_disabled("Move Ann earlier") and tab.is_focused("Move Ann later")
  expect thread_in_trousers(tab) == worn
  expect used(tab) == "19.9 m"
  expect position_in_speech(tab) == "Word 40 of 98: of"

  for _ in 0..5 { tab.press("enter") }
  expect tab.is_disabled("Move Ann later") and tab.is_focused("Move Ann earlier")
  expect tab.screen() == before
}

test "guests pass each other, taking the focus with them, and a link keeps their order" {
  tab = open_thanking([ann_briefly, tom, gran])
  tab.click("Move Ann later")
  check_last_names(tab, "cat Tom Ann Gran mother")
  expect tab.is_focused("Move Ann later")
  check_gives_out(tab, "tailcoat", "21.5 m")

  tab.focus("Move Gran earlier")
  for _ in 0..2 { tab.press("enter") }
  check_last_names(tab, "cat Gran Tom Ann mother")
  check_gives_out(tab, "mother", "21.5 m")
  expect tab.has_text(css(".verdict"), "He never gets to her.")

  tab.press("enter")
  for page in [tab, open_tab(tab.address(), browser: "fresh")] {
    check_last_names(page, "teacher Gran cat Tom Ann mother")
    check_gives_out(page, "loose", "21.5 m")
  }
}

test "an unpicked paragraph is a neighbour like any other, and can itself be moved" {
  tab = open_thanking([ann_briefly])
  tab.click("Unpick the cat")
  check_gives_out(tab, "this", "1.5 m")
  tab.click("Move Ann earlier")
  check_gives_out(tab, "this", "1.5 m")
  expect position_of(tab, "[data-word='I?']").y
    < position_of(tab, "[data-word='drove']").y
    < position_of(tab, ":not(.unpicked) + .unpicked").y

  tab.click("Restore the cat")
  check_gives_out(tab, "No", "9.4 m")
  tab.click("Unpick Ann")
  tab.click("Move Ann earlier")
  check_gives_out(tab, "mother", "6.3 m")
  tab.click("Restore Ann")
  expect names_on_graph(tab).join(" ").contains("rivals Ann teacher")
}

test "places are kept as guests are reworded, added and removed, and Tab follows them" {
  tab = open_thanking([ann_briefly])
  for _ in 0..3 { tab.click("Move Ann earlier") }
  tab.click("Reword Ann")
  expect tab.is_disabled("Move Ann earlier") and tab.is_disabled("Move Ann later")
  stitch_in(tab, "Ann", ann.text)
  check_gives_out(tab, "there", "11.7 m")

  thank(tab, tom)
  check_last_names(tab, "agent Ann rivals teacher cat Tom mother")
  wait_for_other_guests_buttons()
  tab.click("Move Tom earlier")
  check_gives_out(tab, "back", "17.3 m")
  wait_for_other_guests_buttons()
  tab.click("Remove Ann")
  check_last_names(tab, "agent rivals teacher Tom cat mother")
  check_gives_out(tab, "there", "11.8 m")

  tab.focus("Unpick the teacher")
  for next in [
    "Unpick Tom", "Reword Tom", "Remove Tom", "Move Tom earlier", "Move Tom later",
    "Unpick the cat",
  ] {
    tab.press("tab")
    expect tab.is_focused(next)
  }
}

test "the button with the focus stays in sight, all the way up and all the way down" {
  set_time_limit(120s)
  (width, height) = each((320, 640), (320, 256), (700, 620), (1280, 620))

  // On a phone, this name steepens as it nears the greeting, which pushes the speech down.
  tab = open_thanking([ann, tom, Wording("GRANDMA MAUD", gran.text)])
  tab.resize(width, height)
  tab.focus("Move GRANDMA MAUD earlier")
  for (way, back) in [("earlier", "later"), ("later", "earlier")] {
    for press in 1..=7 {
      tab.press("enter")
      check_focus(tab, "Move GRANDMA MAUD {if press < 7 { way } else { back }}", height)
    }
  }
}

test "wherever guests are, their buttons are beside them, and cover nothing" {
  set_time_limit(120s)
  three = [ann_briefly, tom, each(gran, Wording("Gran", "Joy"))]
  tab = open_thanking(three)
  tab.click("Move Ann later")
  wait_for_other_guests_buttons()
  for _ in 0..each(3, 7) { tab.click("Move Gran earlier") }
  for width in [320, 899, 900, 1280] {
    tab.resize(width, 800)
    check_buttons_cover_nothing(tab)
    words = tab.bounding_boxes(css(".word"))
    for guest in three {
      first = heard(tab).cut_text(guest.text).0.words().list().size
      next = first + guest.text.words().list().size
      [scissors, reword, remove, earlier, later] =
        tab.bounding_boxes(css("button[aria-label~={guest.name}]")) else panic("one is missing")
      expect 0.0 < scissors.y + scissors.height / 2.0 - words[first].y < words[first].height
      expect words[next - 1].y < reword.y < words[next].y
      expect reword.x < remove.x < earlier.x < later.x
      for button in [remove, earlier, later] {
        expect button.y == reword.y and button.height == reword.height
      }
    }
  }
}
