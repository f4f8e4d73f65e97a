// What can be done about a thread that's too short.
import ./speech { Ramble, Topic, has_aside }
import ./trousers { Trousers, flares, most_rows }

// The moves, in the order that they're suggested.
pub table Move | phrase: Str {
  widen        | "widen the legs"
  knit_finer   | "knit them finer"
  ramble_less  | "ramble less"
  unpick       | "unpick someone"
}

// Whenever he's short, each of these would help. `topics` are the paragraphs that he means to say.
pub fn open_moves(pattern: Trousers, ramble: Ramble, topics: [Topic]) -> List<Move> {
  Move.all.filter(move => match move {
    :widen => pattern.flare < flares
    :knit_finer => pattern.row_count < most_rows
    :ramble_less => topics.any(topic => has_aside(topic, ramble))
    :unpick => topics.any(topic => topic.can_unpick)
  })
}

// Makes one sentence of the moves.
pub fn suggest(moves: [Move]) -> Text {
  require not moves.is_empty()

  var sentence = ""
  for i, move in moves {
    if i > 0 {
      sentence.add(if i == moves.size - 1 { " or " } else { ", " })
    }

    sentence.add(move.phrase)
  }

  "{sentence[..1].upper_ascii()}{sentence[1..]}."
}
