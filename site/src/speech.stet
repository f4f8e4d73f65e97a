// What he means to say.
import ./lettering { Lettering }

pub const most_ramble = 10

pub type Ramble = Int where 0 <= it <= most_ramble

// The paragraphs, in their usual order. Three are kept as seats for the visitor's guests.
pub table Topic | can_unpick: Bool | seat: Size? {
  greeting      | false            | none
  committee     | true             | none
  agent         | true             | none
  rivals        | true             | none
  teacher       | true             | none
  cat           | true             | none
  first_guest   | true             | 0
  second_guest  | true             | 1
  third_guest   | true             | 2
  mother        | false            | none
}

pub const his_topics = Topic.all.filter(topic => topic.seat is none)

// The order in which he takes the paragraphs. An empty seat has a turn too, but no words.
pub type Order { pub readonly topics: List<Topic> }
  // Each has just one turn. He opens with the greeting, and his mother comes last.
  claim @topics.size == 10
  claim every topic: Topic { @topics.has(topic) }
  claim every later in 0..@topics.size {
    every earlier in 0..later { @topics[earlier] != @topics[later] }
  }
  claim @topics.first() == :greeting and @topics.last() == :mother

// Takes the turn of each guest's seat, which is how many paragraphs come before it.
pub fn Order.new(first: Int, second: Int, third: Int) -> Order {
  proved require 0 < first < second < third < 9
  claim result.topics[first] == :first_guest
    and result.topics[second] == :second_guest
    and result.topics[third] == :third_guest

  // His own paragraphs keep their order.
  claim result.topics.filter(topic => topic.seat is none) == his_topics

  var topics = his_topics
  topics.insert(first, :first_guest)
  prove topics.filter(topic => topic.seat is none) == his_topics
  topics.insert(second, :second_guest)
  prove topics.filter(topic => topic.seat is none) == his_topics
  topics.insert(third, :third_guest)
  Order { topics }
}

// All three seats follow the cat.
pub const usual_order = Order(6, 7, 8)

spec fn Order.turn_of(self, topic: Topic) -> Int { @topics.find(topic) else @topics.size }

// Each sentence comes with the least that he has to ramble to say it.
const sentences: List<(Topic, Ramble, Text)> = [
  (:greeting, 0, "Friends, I shall be brief."),
  (:greeting, 7, "I was born at dawn."),
  (:committee, 0, "I thank the committee for its rare good taste."),
  (:committee, 1, "Also the subcommittee, for agreeing."),
  (:committee, 8, "Also Maureen, who had the key."),
  (:agent, 0, "I thank my agent, Gerald."),
  (:agent, 2, "Fifteen per cent of this moment is his."),
  (:agent, 9, "He wanted that in writing."),
  (:rivals, 0, "My rivals were all most deserving."),
  (:rivals, 4, "Nearly all."),
  (:rivals, 10, "You know what you did, Colin."),
  (:teacher, 0, "Miss Pruitt taught me never to lose my thread."),
  (:teacher, 6, "Now, where was I?"),
  (:cat, 0, "I thank the cat, who ties up my loose ends."),
  (:cat, 3, "Is there a draught in here?"),
  (:cat, 5, "No matter."),
  (:mother, 0, "And finally, my mother, who knitted these trousers."),
  (:mother, 0, "Every word of this is yours, Mum."),
]

pub table ramble_name(ramble: Ramble) -> Str {
  0     => "to the point"
  1..=3 => "chatty"
  4..=6 => "wandering"
  7..=9 => "long-winded"
  else  => "unstoppable"
}

// A word's number is its position in the draft.
pub data Word { key number: Size, topic: Topic, text: Text, lettering: Lettering }

// The word without the punctuation at its end, unless that's all there is.
pub fn Word.bare(self) -> Text {
  last = @text.bytes.find_last_where(byte => byte is not '.' | ',' | '?' | '!') else return @text
  @text[..last + 1]
}

// The words of one paragraph. `thanks` has what he says to each guest, and an empty seat has none.
fn paragraph(topic: Topic, ramble: Ramble, thanks: [Text]) -> List<Text> {
  // However much he rambles, a guest gets just what was written for them.
  claim every seat, guest in [Topic.first_guest, :second_guest, :third_guest] {
    if topic == guest and seat < thanks.size { result == words_of(thanks[seat]) }
  }

  if topic.seat is some(seat) { return words_of(thanks.get(seat) else return []) }
  sentences
    .filter(((about, least_ramble, _)) => about == topic and least_ramble <= ramble)
    .flat_map(((_, _, sentence)) => words_of(sentence))
}

fn words_of(text: Str) -> List<Text> { text.words().list().map(word => Text(word)) }

// Whether he'd say less on this topic if he didn't ramble.
pub fn has_aside(topic: Topic, ramble: Ramble) -> Bool {
  sentences.any(((about, least_ramble, _)) => about == topic and 0 < least_ramble <= ramble)
}

// Every word that's drafted on the cloth, whether or not it's been unpicked since.
pub fn draft(ramble: Ramble, thanks: [Text] = [], order: Order = usual_order) -> List<Word> {
  // A word's place on the cloth is looked up by its number.
  claim every i in 0..result.size { result[i].number == i }

  // Each paragraph has just its own words, in their order.
  claim every topic: Topic { said_of(result, topic) == paragraph(topic, ramble, thanks) }

  // No paragraph comes out of turn, so nobody is thanked after his mother.
  claim every later in 0..result.size {
    every earlier in 0..later {
      order.turn_of(result[earlier].topic) <= order.turn_of(result[later].topic)
    }
  }

  claim if result.any(word => word.topic == :mother) { result.last()?.topic == :mother }

  var words = List<Word>()
  for at, topic in order.topics {
    invariant every word in words { order.turn_of(word.topic) < at }
    invariant every other: Topic {
      said_of(words, other)
        == if order.turn_of(other) < at { paragraph(other, ramble, thanks) } else { [] }
    }

    add_paragraph(edit words, topic, paragraph(topic, ramble, thanks))
  }

  words
}

spec fn said_of(words: [Word], topic: Topic) -> [Text] {
  words.filter(word => word.topic == topic).map(word => word.text)
}

fn add_paragraph(edit words: List<Word>, topic: Topic, texts: [Text]) {
  claim words.size == old words.size + texts.size
  claim every i in 0..words.size {
    if i < old words.size {
      identical(words[i], (old words)[i])
    } else {
      words[i].number == i and words[i].topic == topic
    }
  }

  claim every other: Topic {
    said_of(words, other) == said_of(old words, other) + if other == topic { texts } else { [] }
  }

  for at, text in texts {
    invariant every other: Topic {
      said_of(words, other)
        == said_of(old words, other) + if other == topic { texts[..at] } else { [] }
    }

    words.push(Word { number: words.size, topic, text, lettering: Lettering(text) })
  }
}

// The words that he'll say, if the thread lasts.
pub fn spoken(words: [Word], unpicked: [Topic]) -> List<Word> {
  // He says the greeting, his mother's paragraph and all that isn't unpicked, in the draft's order,
  // and nothing else. This doesn't read `can_unpick`, so that a slip in that column is refused too.
  claim identical(
    result,
    words.filter(word => word.topic is :greeting | :mother or not unpicked.has(word.topic)),
  )

  // Nothing that's unpicked can give the last word to anyone else.
  claim if words.last()?.topic == :mother { result.last()?.topic == :mother }

  words.filter(word => not (word.topic.can_unpick and unpicked.has(word.topic)))
}
