// The people whom the visitor has him thank.
import ./speech { Topic, his_topics }
import ./wording { Wording }

const seats = 3

pub data Guest { wording: Wording, is_unpicked: Bool = false }

// A guest's seat is their position in the list.
pub type Guests { pub readonly list: List<Guest> }
  // However they came, typed or linked, the form would take each of them.
  claim @list.size <= 3
  claim every guest in @list { guest.wording.is_within_limits() }
  claim every guest in @list {
    every topic in his_topics { not topic.name.equals_no_case_ascii(guest.wording.name) }
  }
  claim every later in 0..@list.size {
    every earlier in 0..later {
      not @list[earlier].wording.name.equals_no_case_ascii(@list[later].wording.name)
    }
  }

pub fn Guests.new() -> Guests { Guests { list: [] } }

pub fn Guests.is_full(self) -> Bool { @list.size == seats }

// What he says to each.
pub fn Guests.thanks(self) -> List<Text> { @list.map(guest => guest.wording.text) }

// Any paragraph's name, as the graph has it.
pub fn Guests.name_of(self, topic: Topic) -> Text {
  if topic.seat is some(seat) { @list[seat].wording.name } else { topic.name }
}

pub fn Guests.unpicked(self) -> List<Topic> {
  Topic.all.filter(topic => topic.seat is some(seat) and @list.get(seat)?.is_unpicked == true)
}

fn names_taken_beside(others: [Guest]) -> List<Text> {
  his_topics.map(topic => Text(topic.name)) + others.map(guest => guest.wording.name)
}

pub fn Guests.add(edit self, wording: Wording) {
  require not @is_full()
  claim if fails { identical(self, old self) } else { @list == old @list + [Guest { wording }] }

  if wording.refusal(names_taken_beside(@list)) is some(refusal) { fail refusal }
  @list.push(Guest { wording })
}

pub fn Guests.reword(edit self, seat: Size, wording: Wording) {
  require seat < @list.size
  claim if fails {
    identical(self, old self)
  } else {
    @list == (old @list).with_item_at(seat, Guest { ..(old @list)[seat], wording })
  }

  others = @list[..seat] + @list[seat + 1..]
  if wording.refusal(names_taken_beside(others)) is some(refusal) { fail refusal }
  @list[seat].wording = wording
}

pub fn Guests.remove(edit self, seat: Size) {
  require seat < @list.size
  claim @list == (old @list)[..seat] + (old @list)[seat + 1..]

  _ = @list.remove(seat)
}

pub fn Guests.unpick_or_restore(edit self, seat: Size) {
  require seat < @list.size

  @list[seat].is_unpicked = not @list[seat].is_unpicked
}
