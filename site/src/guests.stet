// The people whom the visitor has him thank.
import ./speech { Order, Topic, his_topics }
import ./wording { Wording }

const seats = 3

// A guest's place is how many of his own paragraphs come before theirs. The first is just after the
// greeting, and the last is just before his mother's, which is where a new guest starts.
const first_place = 1
pub const last_place = his_topics.size - 1

pub data Guest { wording: Wording, is_unpicked: Bool = false, place: Int = last_place }

// The last of his own paragraphs that comes before theirs.
pub fn Guest.follows(self) -> Topic { his_topics[@place - 1] }

pub table Direction | step: Int | label: Str {
  earlier           | -1        | "Earlier"
  later             | 1         | "Later"
}

pub fn Direction.opposite(self) -> Direction {
  if self == :earlier { :later } else { :earlier }
}

// A guest's seat is their position in the list, which is in the order that he thanks them.
pub type Guests { pub readonly list: List<Guest> }
  // However they came, typed or linked, the form would take each of them.
  claim @list.size <= 3
  claim every guest in @list { guest.wording.is_within_limits() }
  claim every guest in @list {
    every topic in his_topics { not topic.name.equals_no_case_ascii(guest.wording.name) }
  }
  claim every later in 0..@list.size {
    every earlier in 0..later {
      not @list[earlier].wording.name.equals_no_case_ascii(@list[later].wording.name)
    }
  }
  // They sit in the order that they're thanked, after the first of his seven paragraphs and before
  // the last.
  claim every guest in @list { 1 <= guest.place <= 6 }
  claim every later in 0..@list.size {
    every earlier in 0..later { @list[earlier].place <= @list[later].place }
  }

pub fn Guests.new() -> Guests { Guests { list: [] } }

pub fn Guests.is_full(self) -> Bool { @list.size == seats }

// What he says to each.
pub fn Guests.thanks(self) -> List<Text> { @list.map(guest => guest.wording.text) }

pub fn Guests.name_at(self, seat: Size) -> Text { @list[seat].wording.name }

// Any paragraph's name, as the graph has it.
pub fn Guests.name_of(self, topic: Topic) -> Text {
  if topic.seat is some(seat) { @name_at(seat) } else { topic.name }
}

pub fn Guests.unpicked(self) -> List<Topic> {
  Topic.all.filter(topic => topic.seat is some(seat) and @list.get(seat)?.is_unpicked == true)
}

// How many paragraphs come before a seat's, his and theirs. An empty seat has the last place.
fn Guests.turn(self, seat: Size) -> Int { (@list.get(seat)?.place else last_place) + seat }

pub fn Guests.order(self) -> Order { Order(@turn(0), @turn(1), @turn(2)) }

// The paragraphs that are on the cloth, in order.
pub fn Guests.topics(self) -> List<Topic> {
  @order().topics.filter(topic => not (topic.seat is some(seat) and seat >= @list.size))
}

fn names_taken_beside(others: [Guest]) -> List<Text> {
  his_topics.map(topic => Text(topic.name)) + others.map(guest => guest.wording.name)
}

pub fn Guests.add(edit self, wording: Wording) {
  require not @is_full()
  claim if fails { identical(self, old self) } else { @list == old @list + [Guest { wording }] }

  if wording.refusal(names_taken_beside(@list)) is some(refusal) { fail refusal }
  @list.push(Guest { wording })
}

pub fn Guests.reword(edit self, seat: Size, wording: Wording) {
  require seat < @list.size
  claim if fails {
    identical(self, old self)
  } else {
    @list == (old @list).with_item_at(seat, Guest { ..(old @list)[seat], wording })
  }

  others = @list[..seat] + @list[seat + 1..]
  if wording.refusal(names_taken_beside(others)) is some(refusal) { fail refusal }
  @list[seat].wording = wording
}

pub fn Guests.remove(edit self, seat: Size) {
  require seat < @list.size
  claim @list == (old @list)[..seat] + (old @list)[seat + 1..]

  _ = @list.remove(seat)
}

pub fn Guests.unpick_or_restore(edit self, seat: Size) {
  require seat < @list.size
  spec before = (old @list)[seat]
  claim @list
    == (old @list).with_item_at(seat, Guest { ..before, is_unpicked: not before.is_unpicked })

  @list[seat].is_unpicked = not @list[seat].is_unpicked
}

// Whether the next paragraph in that direction is another guest's.
fn Guests.is_next_to_guest(self, seat: Size, direction: Direction) -> Bool {
  @list.get(seat + direction.step)?.place == @list[seat].place
}

// Nobody goes before the greeting, or after his mother.
pub fn Guests.can_move(self, seat: Size, direction: Direction) -> Bool {
  require seat < @list.size

  // He has seven paragraphs of his own, and only the first and last of the speech can't be passed.
  claim result == (0 < @turn(seat) + direction.step < 7 + @list.size - 1)

  furthest = if direction == :earlier { first_place } else { last_place }
  @is_next_to_guest(seat, direction) or @list[seat].place != furthest
}

// A paragraph, apart from where it sits.
spec type Content = his(Topic) | theirs(Wording, is_unpicked: Bool) | vacant

spec fn Guests.content_at(self, turn: Int) -> Content {
  topic = @order().topics[turn]
  seat = topic.seat else return :his(topic)
  guest = @list.get(seat) else return :vacant
  :theirs(guest.wording, guest.is_unpicked)
}

// Swaps a guest's paragraph with its neighbour, and returns the seat that they now have.
pub fn Guests.move(edit self, seat: Size, direction: Direction) -> Size {
  require seat < @list.size and @can_move(seat, direction)
  spec from = (old self).turn(seat)
  spec to = if direction == :earlier { from - 1 } else { from + 1 }
  claim result < @list.size and @turn(result) == to
  claim every turn in 0..10 {
    @content_at(turn)
      == (old self).content_at(if turn == from { to } else if turn == to { from } else { turn })
  }

  // Nobody is lost, doubled, reworded, unpicked or restored.
  claim is_permutation(
    @list.map(guest => (guest.wording, guest.is_unpicked)),
    (old @list).map(guest => (guest.wording, guest.is_unpicked)),
  )

  if @is_next_to_guest(seat, direction) {
    @list.swap(seat, seat + direction.step)
    return seat + direction.step
  }

  @list[seat].place += direction.step
  seat
}
