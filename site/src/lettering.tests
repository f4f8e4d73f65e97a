test "a letter costs what its stitches measure" {
  // The slanted stem of an I is 55 mm, in four stitches of 14. Each bar is two stitches of 15.
  expect Lettering("I").stitches.map(stitch => stitch.length) == [15, 15, 14, 14, 14, 14, 15, 15]
  expect Lettering("I").length() == 116
}

test "a space takes room but no thread" {
  expect Lettering("I I").length() == 232
  expect Lettering("I I").width == 32.0
}

test "the needle can stop in the middle of a stitch" {
  letter = Lettering("I")
  expect letter.path_to(0) == ""
  expect letter.point_at(0).svg() == "4.70,-17.50"
  expect letter.path_to(5) == "M4.70,-17.50L6.32,-17.58"
  expect letter.point_at(5).svg() == "6.32,-17.58"
}

test "no stitch of any charted letter is free" {
  letters = Lettering("abcdefghijklmnopqrstuvwxyzABCEFGHIMNOPSTWY.,?")
  expect letters.stitches.all(stitch => stitch.length > 0)
}
