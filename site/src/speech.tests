fn text_of(words: [Word]) -> Text { words.map(word => word.text).join(" ") }

test "at his briefest, with everything unpicked, he greets the room and thanks his mother" {
  expect text_of(spoken(draft(0), Topic.all))
    == "Friends, I shall be brief. "
      + "And finally, my mother, who knitted these trousers. Every word of this is yours, Mum."
}

test "every notch of rambling adds words, and his mother always comes last" {
  ramble = each(1..=10)
  words = draft(ramble)
  expect words.size > draft(ramble - 1).size
  expect words == words.sorted_by(word => Int(word.topic))
  expect words.last()?.text == "Mum."
}

test "unpicking a paragraph takes out just its words" {
  text = text_of(spoken(draft(0), [:agent]))
  expect text.contains("for its rare good taste. My rivals were")
}

test "every draft has all seven paragraphs in order, from the greeting to his mother" {
  words = draft(each(0..=10))
  expect his_topics.size == 7 and his_topics.all(topic => words.any(word => word.topic == topic))
  expect words == words.sorted_by(word => Int(word.topic))
  expect words.first()?.topic == :greeting and words.last()?.topic == :mother
}

fn named(text: Str) -> Text {
  Word { number: 0, topic: :cat, text, lettering: Lettering(text) }.bare()
}

test named {
  "mother," => "mother"
  "Zoë?!.," => "Zoë"
  "1,000"   => "1,000"
  "...a.m." => "...a.m"
  "Jones'"  => "Jones'"
  "-!"      => "-"
  "?!"      => "?!"
  "."       => "."
}

test "guests are thanked in order, between the cat and his mother, however much he rambles" {
  ramble = each(0..=10)
  expect text_of(draft(ramble, thanks: ["To Zoë.", "And Al,", "!"]))
    == text_of(draft(ramble)).replace("And finally,", "To Zoë. And Al, ! And finally,")
}

test "unpicking a guest takes out just their words" {
  text = text_of(spoken(draft(0, thanks: ["One.", "Two.", "Three."]), [:second_guest]))
  expect text.contains("loose ends. One. Three. And finally,")
}
