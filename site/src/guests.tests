import ./samples { ann, ann_briefly, every_placing, gran, moved, seated, tom }
import ./speech { draft, spoken }
import ./wording { Refusal }

test "three fill the seats, even if they're unpicked" {
  expect not seated([ann, tom]).is_full()
  var guests = seated([ann, tom, gran])
  for seat in 0..3 { guests.unpick_or_restore(seat) }
  expect guests.is_full()
  expect guests.unpicked() == [:first_guest, :second_guest, :third_guest]
}

test "no name is used twice, in any case, even if its paragraph is unpicked" {
  var guests = seated([ann, tom])
  guests.unpick_or_restore(0)
  name = each("ann", "Greeting", "committee", "AGENT", "Rivals", "teacher", "Cat", "Mother")
  expect guests.add(Wording(name, "Hi.")) fails Refusal.name_taken
  expect guests.reword(1, Wording(name, "Hi.")) fails Refusal.name_taken
  expect guests.thanks() == [ann.text, tom.text]
}

test "a guest who's reworded can keep their name, and stays in place and unpicked" {
  var guests = seated([ann_briefly, tom])
  guests.unpick_or_restore(0)
  guests.reword(0, ann)
  expect guests.list == [Guest { wording: ann, is_unpicked: true }, Guest { wording: tom }]
}

test "when a guest is removed, the same people are unpicked" {
  var guests = seated([ann, tom, gran])
  guests.unpick_or_restore(1)
  guests.remove(0)
  expect guests.unpicked().map(topic => guests.name_of(topic)) == ["Tom"]
  guests.remove(0)
  guests.add(tom)
  expect guests.unpicked().is_empty() and guests.thanks() == [gran.text, tom.text]
}

fn names_in_order(guests: Guests) -> List<Text> {
  guests.topics().map(topic => guests.name_of(topic))
}

// Each word that he says, with whom it's for and what it takes, in no order of the speech's.
fn stock_of(guests: Guests) -> List<(Text, Text, Int)> {
  words = spoken(draft(0, thanks: guests.thanks(), order: guests.order()), guests.unpicked())
  words.map(word => (guests.name_of(word.topic), word.text, Int(word.lettering.length()))).sorted()
}

test "from any place, a move swaps two neighbours and nothing else, but never the first or last" {
  set_time_limit(120s)
  (seat, direction) = (each(0..3), each(Direction.all))
  var three = seated([ann, tom, gran])
  three.unpick_or_restore(1)
  stock = stock_of(three)
  for placing in every_placing(three) {
    var names = names_in_order(placing), guests = copy placing
    name = placing.list[seat].wording.name
    from = names.find(name) else panic("they're missing")
    to = if direction == :earlier { from - 1 } else { from + 1 }
    expect guests.can_move(seat, direction) == (names[to] != "greeting" and names[to] != "mother")
    if not guests.can_move(seat, direction) { continue }

    new_seat = guests.move(seat, direction)
    names.swap(from, to)
    expect names_in_order(guests) == names and guests.list[new_seat].wording.name == name
    expect stock_of(guests) == stock
  }
}

test "places last through rewording, unpicking and removing, and a newcomer is next to last" {
  var guests = moved(moved(seated([ann_briefly, tom, gran]), 2, :earlier, 7), 1, :earlier, 2)
  guests.reword(1, ann)
  guests.unpick_or_restore(1)
  expect names_in_order(guests).join(" ")
    == "greeting Gran committee agent rivals Ann teacher cat Tom mother"
  guests.remove(0)
  guests.add(gran)
  expect names_in_order(guests).join(" ")
    == "greeting committee agent rivals Ann teacher cat Tom Gran mother"
}
