import ./wording { Refusal, ann, ann_briefly, gran, tom }

pub fn seated(wordings: [Wording]) -> Guests {
  var guests = Guests()
  for wording in wordings {
    guests.add(wording) catch _ { panic("that guest was refused") }
  }

  guests
}

test "three fill the seats, even if they're unpicked" {
  expect not seated([ann, tom]).is_full()
  var guests = seated([ann, tom, gran])
  for seat in 0..3 { guests.unpick_or_restore(seat) }
  expect guests.is_full()
  expect guests.unpicked() == [:first_guest, :second_guest, :third_guest]
}

test "no name is used twice, in any case, even if its paragraph is unpicked" {
  var guests = seated([ann, tom])
  guests.unpick_or_restore(0)
  name = each("ann", "Greeting", "committee", "AGENT", "Rivals", "teacher", "Cat", "Mother")
  expect guests.add(Wording(name, "Hi.")) fails Refusal.name_taken
  expect guests.reword(1, Wording(name, "Hi.")) fails Refusal.name_taken
  expect guests.thanks() == [ann.text, tom.text]
}

test "a guest who's reworded can keep their name, and stays in place and unpicked" {
  var guests = seated([ann_briefly, tom])
  guests.unpick_or_restore(0)
  guests.reword(0, ann)
  expect guests.list == [Guest { wording: ann, is_unpicked: true }, Guest { wording: tom }]
}

test "when a guest is removed, the same people are unpicked" {
  var guests = seated([ann, tom, gran])
  guests.unpick_or_restore(1)
  guests.remove(0)
  expect guests.unpicked().map(topic => guests.name_of(topic)) == ["Tom"]
  guests.remove(0)
  guests.add(tom)
  expect guests.unpicked().is_empty() and guests.thanks() == [gran.text, tom.text]
}
