// What he means to say.
import ./lettering { Lettering }

pub const most_ramble = 10

pub type Ramble = Int where 0 <= it <= most_ramble

// The paragraphs, in order.
pub table Topic | label: Str      | can_unpick: Bool {
  greeting      | "the greeting"  | false
  committee     | "the committee" | true
  agent         | "the agent"     | true
  rivals        | "the rivals"    | true
  teacher       | "the teacher"   | true
  cat           | "the cat"       | true
  mother        | "his mother"    | false
}

// Each sentence comes with the least that he has to ramble to say it.
const sentences: List<(Topic, Ramble, Text)> = [
  (:greeting, 0, "Friends, I shall be brief."),
  (:greeting, 7, "I was born at dawn."),
  (:committee, 0, "I thank the committee for its rare good taste."),
  (:committee, 1, "Also the subcommittee, for agreeing."),
  (:committee, 8, "Also Maureen, who had the key."),
  (:agent, 0, "I thank my agent, Gerald."),
  (:agent, 2, "Fifteen per cent of this moment is his."),
  (:agent, 9, "He wanted that in writing."),
  (:rivals, 0, "My rivals were all most deserving."),
  (:rivals, 4, "Nearly all."),
  (:rivals, 10, "You know what you did, Colin."),
  (:teacher, 0, "Miss Pruitt taught me never to lose my thread."),
  (:teacher, 6, "Now, where was I?"),
  (:cat, 0, "I thank the cat, who ties up my loose ends."),
  (:cat, 3, "Is there a draught in here?"),
  (:cat, 5, "No matter."),
  (:mother, 0, "And finally, my mother, who knitted these trousers."),
  (:mother, 0, "Every word of this is yours, Mum."),
]

pub table ramble_name(ramble: Ramble) -> Str {
  0     => "to the point"
  1..=3 => "chatty"
  4..=6 => "wandering"
  7..=9 => "long-winded"
  else  => "unstoppable"
}

// A word's number is its position in the draft.
pub data Word { key number: Size, topic: Topic, text: Text, lettering: Lettering }

// The word without the punctuation at its end, unless that's all there is.
pub fn Word.bare(self) -> Text {
  last = @text.bytes.find_last_where(byte => byte is not '.' | ',' | '?' | '!') else return @text
  @text[..last + 1]
}

// Every word that's drafted on the cloth, whether or not it's been unpicked since.
pub fn draft(ramble: Ramble) -> List<Word> {
  // A word's place on the cloth is looked up by its number.
  claim every i in 0..result.size { result[i].number == i }

  var words = List<Word>()
  for (topic, least_ramble, sentence) in sentences {
    if least_ramble > ramble { continue }
    for text in sentence.words() {
      words.push(Word { number: words.size, topic, text, lettering: Lettering(text) })
    }
  }

  words
}

// The words that he'll say, if the thread lasts.
pub fn spoken(words: [Word], unpicked: [Topic]) -> List<Word> {
  // He says the greeting, his mother's paragraph and all that isn't unpicked, in the draft's order,
  // and nothing else. This doesn't read `can_unpick`, so that a slip in that column is refused too.
  claim identical(
    result,
    words.filter(word => word.topic is :greeting | :mother or not unpicked.has(word.topic)),
  )

  // Nothing that's unpicked can take away a word of his mother's, or of the greeting.
  claim result.count(word => word.topic == :mother) == words.count(word => word.topic == :mother)
  claim result.count(word => word.topic == :greeting)
    == words.count(word => word.topic == :greeting)

  // Nor can it give the last word to anyone else.
  claim if words.last()?.topic == :mother { result.last()?.topic == :mother }

  words.filter(word => not (word.topic.can_unpick and unpicked.has(word.topic)))
}
