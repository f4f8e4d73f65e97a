// The guests, placings and settings that the tests try.
import ./guests { Direction, Guests }
import ./speech { Topic }
import ./trousers { Trousers, drainpipes, fewest_rows, flares, most_rows }
import ./wording { Wording }

pub const ann_briefly = Wording("Ann", "I thank Ann, who drove me here.")
pub const ann = Wording("Ann", "I thank Ann, who drove me here and is waiting in the car.")
pub const bob = Wording("Bob", "I thank Bob, who parked.")
pub const tom = Wording("Tom", "Tom lent me the tailcoat, and would like it back by ten.")

pub const gran =
  Wording("Gran", "Gran taught my mother to knit, so all of this is really her fault.")

pub const nearly_12_m = "My wife heard this speech forty times, and laughed at it once. "
  + "That was the first night, when she thought it was over."

pub fn seated(wordings: [Wording]) -> Guests {
  var guests = Guests()
  for wording in wordings {
    guests.add(wording) catch _ { panic("that guest was refused") }
  }

  guests
}

// Moves a guest as far as they can go, up to that many places.
pub fn moved(take guests: Guests, seat: Size, direction: Direction, places: Int) -> Guests {
  var at = seat
  for _ in 0..places {
    if guests.can_move(at, direction) { at = guests.move(at, direction) }
  }

  guests
}

// All 56 ways for three guests to sit among his paragraphs without passing each other.
pub fn every_placing(three: Guests) -> List<Guests> {
  var found = List<Guests>()
  for first in 0..=5 {
    for second in 0..=first {
      two_placed = moved(moved(three, 0, :earlier, first), 1, :earlier, second)
      for third in 0..=second { found.push(moved(two_placed, 2, :earlier, third)) }
    }
  }

  found
}

pub fn every_pattern() -> List<Trousers> {
  var patterns = List<Trousers>()
  for flare in drainpipes..=flares {
    for row_count in fewest_rows..=most_rows { patterns.push(Trousers { flare, row_count }) }
  }

  patterns
}

pub fn every_unpicking() -> List<List<Topic>> {
  var choices: List<List<Topic>> = [[]]
  for topic in speech.his_topics {
    if topic.can_unpick { choices += choices.map(others => others + [topic]) }
  }

  choices
}
