import test_tabs { css, open_tab }
import ./measuring { evening_slider, thread_in_words }

with test_tabs

// He starts 6.324 m short. The committee takes 8.197 m, and the agent 6.370.
test "without the committee, or without the agent, he just reaches her" {
  (who, spare, laid) = each(("the committee", "1.8 m", 38_097.0), ("the agent", "4 cm", 39_924.0))
  tab = open_tab("/")
  tab.click("Unpick {who}")
  expect tab.has_text(css(".verdict"), "still wearing {spare} of her wool")
  expect tab.count(css(".heart")) == 0

  tab.type(evening_slider, "400")
  expect tab.count(css(".heart")) == 2
  expect (thread_in_words(tab) - laid).abs() < laid / 100.0
}

test "unpicking leaves holes, and restoring puts everything back" {
  tab = open_tab("/")
  before = tab.screen()
  tab.click("Unpick the agent")
  expect tab.count(css(".unpicked")) == 5 + 8
  expect tab.count(css("[data-word='Gerald.']")) == 0
  tab.click("Restore the agent")
  expect tab.count(css(".unpicked")) == 0
  expect tab.count(css("[data-word='Gerald.']")) == 1
  expect tab.screen() == before
}

test "thread that's unpicked goes back into the trousers" {
  tab = open_tab("/")
  tab.type(evening_slider, "390")
  for who in ["committee", "agent", "rivals", "teacher", "cat"] { tab.click("Unpick the {who}") }

  // That leaves 4.244 m of greeting, and 8.520 m for his mother. Neither has scissors.
  expect tab.texts(css(".account b")) == ["12.7 m", "12.7 m"]
  expect tab.count(css(".speech button")) == 5
}

test "the scissors keep clear of each other and of the words, where each layout is tightest" {
  set_time_limit(120s)
  tab = open_tab("/")
  tab.resize(each(320, 900), 800)
  for ramble in 0..=10 {
    tab.type("How much he rambles", "{ramble}")
    buttons = tab.bounding_boxes(css(".speech button"))
    words = tab.bounding_boxes(css(".word"))
    for i, button in buttons {
      expect not buttons[..i].any(other => other.overlaps(button))
      expect not words.any(word => word.overlaps(button))
    }
  }
}

// Every button reads "Unpick", so only its place tells a sighted visitor whose it is.
test "each pair of scissors is level with the first line of its own paragraph" {
  set_time_limit(120s)
  tab = open_tab("/")
  tab.resize(each(390, 1280), 800)
  for ramble in [0, 7, 10] {
    tab.type("How much he rambles", "{ramble}")
    words = tab.bounding_boxes(css(".word"))
    for topic in speech.his_topics {
      if not topic.can_unpick { continue }
      first = speech.draft(ramble).find_where(word => word.topic == topic) else panic("it's empty")
      button = tab.bounding_box("Unpick the {topic.name}")
      expect 0.0 < button.y + button.height / 2.0 - words[first].y < words[first].height
    }
  }
}
