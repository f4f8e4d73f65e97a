test "each piece is filled before the next gets any" {
  expect share_out([5, 3, 4], 0) == [0, 0, 0]
  expect share_out([5, 3, 4], 7) == [5, 2, 0]
  expect share_out([5, 3, 4], 99) == [5, 3, 4]
  expect share_out([], 7) == []
}

test "a thread that ends between two pieces is at the start of the second" {
  expect place_of([5, 3, 4], 4) == Place { piece: 0, along: 4 }
  expect place_of([5, 3, 4], 5) == Place { piece: 1, along: 0 }
  expect place_of([5, 3, 4], 12) is none
  expect place_of([], 0) is none
}

test "lengths are given in the unit that suits them" {
  expect in_words(0) == "0 cm"
  expect in_words(4) == "4 mm"
  expect in_words(999) == "99 cm"
  expect in_words(1000) == "1.0 m"
  expect in_words(52_370) == "52.3 m"
}
