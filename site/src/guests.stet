// The people whom the visitor has him thank.
import ./speech { Topic, his_topics }
import ./wording { Wording }

const seats = 3

pub data Guest { wording: Wording, is_unpicked: Bool = false }

// A guest's seat is their position in the list.
pub type Guests { pub readonly list: List<Guest> }

pub fn Guests.new() -> Guests { Guests { list: [] } }

pub fn Guests.is_full(self) -> Bool { @list.size == seats }

// What he says to each.
pub fn Guests.thanks(self) -> List<Text> { @list.map(guest => guest.wording.text) }

// Any paragraph's name, as the graph has it.
pub fn Guests.name_of(self, topic: Topic) -> Text {
  if topic.seat is some(seat) { @list[seat].wording.name } else { topic.name }
}

pub fn Guests.unpicked(self) -> List<Topic> {
  Topic.all.filter(topic => topic.seat is some(seat) and @list.get(seat)?.is_unpicked == true)
}

fn names_taken_beside(others: [Guest]) -> List<Text> {
  his_topics.map(topic => Text(topic.name)) + others.map(guest => guest.wording.name)
}

pub fn Guests.add(edit self, wording: Wording) {
  require not @is_full()

  if wording.refusal(names_taken_beside(@list)) is some(refusal) { fail refusal }
  @list.push(Guest { wording })
}

pub fn Guests.reword(edit self, seat: Size, wording: Wording) {
  require seat < @list.size

  others = @list[..seat] + @list[seat + 1..]
  if wording.refusal(names_taken_beside(others)) is some(refusal) { fail refusal }
  @list[seat].wording = wording
}

pub fn Guests.remove(edit self, seat: Size) {
  require seat < @list.size

  _ = @list.remove(seat)
}

pub fn Guests.unpick_or_restore(edit self, seat: Size) {
  require seat < @list.size

  @list[seat].is_unpicked = not @list[seat].is_unpicked
}
