// One thread runs through a series of pieces, and is used up in order. The pieces may be the rows
// of the trousers, the words of the speech or the stitches of a word.

// A length in whole millimetres, so that sums are exact.
pub type Length = Size

// How much of the first `drawn` millimetres falls in each piece.
pub fn share_out(pieces: [Length], drawn: Length) -> List<Length> {
  claim result.size == pieces.size
  claim result.sum() == min(drawn, pieces.sum())
  claim every i in 0..pieces.size {
    result[i] == min(pieces[i], max(0, drawn - pieces[..i].sum()))
  }

  var shares = List<Length>(), left = drawn
  for piece in pieces {
    share = min(piece, left)
    shares.push(share)
    left -= share
  }

  shares
}

// A place on the thread, which is `along` millimetres into one piece.
pub data Place { piece: Size, along: Length }

// Where the first `drawn` millimetres end, in the first piece that they don't complete.
pub fn place_of(pieces: [Length], drawn: Length) -> Place? {
  claim (result is none) == (drawn >= pieces.sum())
  claim if result is some(place) {
    place.piece < pieces.size
      and place.along < pieces[place.piece]
      and pieces[..place.piece].sum() + place.along == drawn
  }

  var left = drawn
  for at, piece in pieces {
    if left < piece { return Place { piece: at, along: left } }
    left -= piece
  }

  none
}

// A length as a person would say it. One that's more than nothing never reads as zero.
pub fn in_words(length: Int) -> Text {
  if length >= 1000 { return "{length / 1000}.{length % 1000 / 100} m" }
  if 0 < length < 10 { "{length} mm" } else { "{length / 10} cm" }
}
