import test_tabs { css, open_tab }
import ./controls { evening_slider, open_thanking, unpick_all_five, wait_for_other_guests_buttons }
import ./measuring { thread_in_words }
import ./reading { check_buttons_cover_nothing, used }
import ./samples { ann, gran, nearly_12_m, tom }
import ./wording { Wording }

with test_tabs

// He starts 6.324 m short. The committee takes 8.197 m, and the agent 6.370.
test "without the committee, or without the agent, he just reaches her" {
  (who, spare, laid) = each(("the committee", "1.8 m", 38_097.0), ("the agent", "4 cm", 39_924.0))
  tab = open_tab("/")
  tab.click("Unpick {who}")
  expect tab.has_text(css(".verdict"), "still wearing {spare} of her wool")
  expect tab.count(css(".heart")) == 0

  tab.type(evening_slider, "400")
  expect tab.count(css(".heart")) == 2
  expect (thread_in_words(tab) - laid).abs() < laid / 100.0
}

test "unpicking leaves holes, and restoring puts everything back" {
  tab = open_tab("/")
  before = tab.screen()
  tab.click("Unpick the agent")
  expect tab.count(css(".unpicked")) == 5 + 8
  expect tab.count(css("[data-word='Gerald.']")) == 0
  tab.click("Restore the agent")
  expect tab.count(css(".unpicked")) == 0
  expect tab.count(css("[data-word='Gerald.']")) == 1
  expect tab.screen() == before
}

test "thread that's unpicked goes back into the trousers" {
  tab = open_tab("/")
  tab.type(evening_slider, "390")
  unpick_all_five(tab)

  // That leaves 4.244 m of greeting, and 8.520 m for his mother. Neither has scissors.
  expect used(tab) == "12.7 m"
  expect tab.count(css(".speech button")) == 5
}

test "the scissors keep clear of each other and of the words, where each layout is tightest" {
  set_time_limit(120s)
  tab = open_tab("/")
  tab.resize(each(320, 900), 800)
  for ramble in 0..=10 {
    tab.type("How much he rambles", "{ramble}")
    check_buttons_cover_nothing(tab)
  }
}

// Every button reads "Unpick", so only its place tells a sighted visitor whose it is.
test "each pair of scissors is level with the first line of its own paragraph" {
  set_time_limit(120s)
  tab = open_tab("/")
  tab.resize(each(390, 1280), 800)
  for ramble in [0, 7, 10] {
    tab.type("How much he rambles", "{ramble}")
    words = tab.bounding_boxes(css(".word"))
    for topic in speech.his_topics {
      if not topic.can_unpick { continue }
      first = speech.draft(ramble).find_where(word => word.topic == topic) else panic("it's empty")
      button = tab.bounding_box("Unpick the {topic.name}")
      expect 0.0 < button.y + button.height / 2.0 - words[first].y < words[first].height
    }
  }
}

test "with guests, no button covers a word, his mother or another button" {
  set_time_limit(120s)
  tab = open_thanking([
    Wording("Ms", "M".repeat(20)),
    Wording("Wife", nearly_12_m),
    Wording("Al", "gj"),
  ])
  if each(false, true) {
    for name in ["Ms", "Wife", "Al"] {
      tab.click("Move {name} earlier")
      wait_for_other_guests_buttons()
    }
  }

  tab.resize(each(320, 899, 900, 1280), 800)
  for ramble in [0, 4, 10] {
    tab.type("How much he rambles", "{ramble}")
    check_buttons_cover_nothing(tab)
  }
}

test "a longer speech lengthens the cloth, and its end can be scrolled clear of the bar" {
  set_time_limit(120s)
  tab = open_thanking([ann, tom, gran])
  tab.type("Width of the legs", "10")
  tab.type("Fineness of the knit", "45")
  tab.type("How much he rambles", "10")
  expect tab.has_text(css(".notes"), "These 147 words need 72.7 m")
  expect tab.has_text(css(".verdict"), "still wearing 1.7 m")
  for (width, height) in [(1280, 800), (320, 700)] {
    tab.resize(width, height)
    tab.scroll_by(css(".bar"), 0.0, tab.bounding_box(css(".mother")).y - 400.0)
    bar = tab.bounding_box(css(".bar"))
    for part in tab.bounding_boxes(css("[data-word='Mum.'], .mother")) {
      expect 0.0 < part.y and part.y + part.height < bar.y
    }

    // A slanted letter's box leans over its neighbour's, so layout.tests checks along each line.
    words = tab.bounding_boxes(css(".word"))
    for i in 2..words.size {
      expect not words[..i - 1].any(other => other.overlaps(words[i]))
    }
  }
}
