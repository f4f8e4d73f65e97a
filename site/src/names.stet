// Where the paragraphs' names go under the graph. Each slants down to the left from its last
// letter.
import ./guests { Guests }
import ./layout { Panel, ankles, stage_height }
import ./speech { Topic }

// `overhang` is how many ems the top of the first letter leans out to the left.
pub table Slant | degrees: F64 | overhang: F64 {
  gentle        | 40.0         | 0.6
  steep         | 55.0         | 0.8
}

fn Slant.radians(self) -> F64 { @degrees.to_radians() }

// No name ends further right than this, which is short of his shoes.
const last_end = 334

// How far apart two names have to be for their lines of type not to touch.
pub fn spacing(panel: Panel, slant: Slant) -> Size {
  (1.13 * panel.type_size / slant.radians().sin()).ceil().to_int_clamped(low: 0)
}

// The font is the reader's, so these are generous.
table ems(letter: Char) -> F64 {
  'M' or 'W'              => 1.0
  'A'..='Z' or 'm' or 'w' => 0.8
  'f' or 'i' or 'j' or 'l' or 'r' or 't' or ' ' => 0.4
  else                    => 0.55
}

fn length_of(name: Str, panel: Panel) -> F64 { name.chars.list().sum(ems) * panel.type_size }

// How far a name reaches to the left of its end, and how far below it.
pub fn reach(name: Str, panel: Panel, slant: Slant) -> Int {
  across = length_of(name, panel) * slant.radians().cos()
  (across + slant.overhang * panel.type_size).ceil().to_int_clamped()
}

fn depth(name: Str, panel: Panel, slant: Slant) -> F64 {
  length_of(name, panel) * slant.radians().sin() + 0.25 * panel.type_size
}

// The names hang more steeply if a long one is so early that those after it would push it off the
// cloth. Unpicked paragraphs count too, since the stage's height follows the slant.
pub fn slant_for(guests: Guests, panel: Panel) -> Slant {
  names = guests.topics().map(topic => guests.name_of(topic))
  for i, name in names {
    furthest_end = last_end - (names.size - 1 - i) * spacing(panel, :gentle)
    if reach(name, panel, :gentle) > furthest_end { return :steep }
  }

  :gentle
}

// The names hang lower when there are guests, to leave room for the threads that tie them on.
pub fn top(guests: Guests) -> F64 {
  ankles.y + if guests.list.is_empty() { 14.0 } else { 36.0 }
}

// The stage grows to fit a long name. It stays so if that's unpicked, or the scissors would move.
pub fn stage_bottom(guests: Guests, panel: Panel) -> F64 {
  if guests.list.is_empty() { return stage_height }
  slant = slant_for(guests, panel)
  var deepest = depth(Topic.committee.name, panel, slant)
  for guest in guests.list {
    deepest = max(deepest, depth(guest.wording.name, panel, slant))
  }

  // From the first line of a speech that's below, the needle stands up into the stage.
  for_needle = if panel == :below { 22.0 } else { 0.0 }
  max(stage_height, (top(guests) + deepest + for_needle).ceil())
}

// A name would like to end under its own band.
pub data Wish { end: Int, reach: Int }

// Where each name ends.
pub fn spread(wishes: [Wish], apart: Size) -> List<Int> {
  // However narrow their bands, the names keep their order and their distance.
  claim result.size == wishes.size
  claim every i in 1..result.size { result[i] - result[i - 1] >= apart }
  claim every end in result { end <= last_end }

  var ends = List<Int>()
  for i, wish in wishes {
    var end = max(wish.end, wish.reach)
    if i > 0 { end = max(end, ends[i - 1] + apart) }
    ends.push(min(end, last_end - (wishes.size - 1 - i) * apart))
  }

  ends
}
