test "a letter costs what its stitches measure" {
  // The slanted stem of an I is 55 mm, in four stitches of 14. Each bar is two stitches of 15.
  expect Lettering("I").stitches.map(stitch => stitch.length) == [15, 15, 14, 14, 14, 14, 15, 15]
  expect Lettering("I").length() == 116
}

test "a space takes room but no thread" {
  expect Lettering("I I").length() == 232
  expect Lettering("I I").width == 32.0
}

test "the needle can stop in the middle of a stitch" {
  letter = Lettering("I")
  expect letter.path_to(0) == ""
  expect letter.point_at(0).svg() == "4.70,-17.50"
  expect letter.path_to(5) == "M4.70,-17.50L6.32,-17.58"
  expect letter.point_at(5).svg() == "6.32,-17.58"
}

const accented = "áàâäçéèêëíìîïñóòôöúùûü"
pub const hand = "abcdefghijklmnopqrstuvwxyzABCDEFGHIJKLMNOPQRSTUVWXYZ0123456789.,?!'-{accented}"

fn each_letter_of(text: Str) -> List<Lettering> { text.chars.list().map(it => Lettering("{it}")) }

test "his hand has just these characters" {
  letters = hand.chars.list()
  for code in 0..=0x10ffff {
    letter = Char.of(code) else continue
    expect alphabet.has(letter) == letters.has(letter)
  }
}

test "no stitch of any charted letter is free" {
  expect Lettering(hand).stitches.all(stitch => stitch.length > 0)
}

test "no two letters are stitched alike, and none is wider than an M" {
  letters = each_letter_of(hand)
  expect Set.of(letters.map(letter => letter.path())).size == letters.size
  expect letters.all(letter => letter.width <= Lettering("M").width)
}

test "every accent takes thread" {
  plain = each_letter_of("aaaaceeeeiiiinoooouuuu")
  for i, letter in each_letter_of(accented) { expect letter.length() > plain[i].length() }
}

test "the letters of his own speech cost what they always have" {
  letters = each_letter_of("abcdefghijklmnopqrstuvwxyzABCEFGHIMNOPSTWY.,?")
  expect letters.map(letter => letter.length()) == [
    127, 169, 82, 155, 110, 135, 200, 195, 73, 147, 188, 138, 173, 127, 101, 176, 149, 83, 92, 115,
    127, 99, 156, 114, 203, 112, 178, 200, 132, 146, 150, 155, 161, 116, 241, 185, 162, 149, 121,
    125, 221, 108, 4, 13, 74,
  ]
}
