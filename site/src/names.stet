// Where the paragraphs' names go under the graph. Each slants down to the left from its last
// letter.
import ./guests { Guests }
import ./layout { Panel, ankles, stage_height }
import ./speech { Topic }

pub const slant_degrees = 40.0
const slant = slant_degrees.to_radians()

// No name ends further right than this, which is short of his shoes.
const last_end = 334

// How far apart two names have to be for their lines of type not to touch.
pub fn spacing(panel: Panel) -> Size {
  (1.13 * panel.type_size / slant.sin()).ceil().to_int_clamped(low: 0)
}

// The font is the reader's, so these are generous.
table ems(letter: Char) -> F64 {
  'M' or 'W'              => 1.0
  'A'..='Z' or 'm' or 'w' => 0.8
  'f' or 'i' or 'j' or 'l' or 'r' or 't' or ' ' => 0.4
  else                    => 0.55
}

fn length_of(name: Str, panel: Panel) -> F64 { name.chars.list().sum(ems) * panel.type_size }

// How far a name reaches to the left of its end, and how far below it.
pub fn reach(name: Str, panel: Panel) -> Int {
  (length_of(name, panel) * slant.cos() + 0.6 * panel.type_size).ceil().to_int_clamped()
}

fn depth(name: Str, panel: Panel) -> F64 {
  length_of(name, panel) * slant.sin() + 0.25 * panel.type_size
}

// The names hang lower when there are guests, to leave room for the threads that tie them on.
pub fn top(guests: Guests) -> F64 {
  ankles.y + if guests.list.is_empty() { 14.0 } else { 36.0 }
}

// The stage grows to fit a long name. It stays so if that's unpicked, or the scissors would move.
pub fn stage_bottom(guests: Guests, panel: Panel) -> F64 {
  if guests.list.is_empty() { return stage_height }
  var deepest = depth(Topic.committee.name, panel)
  for guest in guests.list { deepest = max(deepest, depth(guest.wording.name, panel)) }

  // From the first line of a speech that's below, the needle stands up into the stage.
  for_needle = if panel == :below { 22.0 } else { 0.0 }
  max(stage_height, (top(guests) + deepest + for_needle).ceil())
}

// A name would like to end under its own band.
pub data Wish { end: Int, reach: Int }

// Where each name ends.
pub fn spread(wishes: [Wish], apart: Size) -> List<Int> {
  // However narrow their bands, the names keep their order and their distance.
  claim result.size == wishes.size
  claim every i in 1..result.size { result[i] - result[i - 1] >= apart }
  claim every end in result { end <= last_end }

  var ends = List<Int>()
  for i, wish in wishes {
    var end = max(wish.end, wish.reach)
    if i > 0 { end = max(end, ends[i - 1] + apart) }
    ends.push(min(end, last_end - (wishes.size - 1 - i) * apart))
  }

  ends
}
