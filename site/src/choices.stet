// What the visitor has chosen, which is all that a link carries.
import ./guests { Guests }
import ./speech { Ramble, Topic }
import ./trousers { Trousers }

// The defaults are what the plain address opens. Guests change seats, so `his_unpicked` has only
// his own paragraphs, and each guest keeps track of that for themselves.
pub data Choices {
  pattern: Trousers = Trousers { flare: 2, row_count: 32 },
  ramble: Ramble = 7,
  his_unpicked: List<Topic> = [],
  guests: Guests = Guests(),
}

pub fn Choices.unpick_or_restore(edit self, topic: Topic) {
  if topic.seat is some(seat) {
    @guests.unpick_or_restore(seat)
  } else if @his_unpicked.has(topic) {
    @his_unpicked.retain(other => other != topic)
  } else {
    @his_unpicked.push(topic)
  }
}
