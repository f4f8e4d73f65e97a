// What can be done about a thread that's too short.
import ./speech { Ramble, Topic }
import ./trousers { Trousers, flares, most_rows }

// The moves, in the order that they're suggested.
pub table Move | phrase: Str {
  widen        | "widen the legs"
  knit_finer   | "knit them finer"
  ramble_less  | "ramble less"
  unpick       | "unpick someone"
}

// Whenever he's short, each of these would help. Rambling less wouldn't if all his asides were
// unpicked, but then any trousers are enough. advice.tests tries every setting.
pub fn open_moves(pattern: Trousers, ramble: Ramble, unpicked: [Topic]) -> List<Move> {
  Move.all.filter(move => match move {
    :widen => pattern.flare < flares
    :knit_finer => pattern.row_count < most_rows
    :ramble_less => ramble > 0
    :unpick => Topic.all.any(topic => topic.can_unpick and not unpicked.has(topic))
  })
}

// Makes one sentence of the moves.
pub fn suggest(moves: [Move]) -> Text {
  require not moves.is_empty()

  var sentence = ""
  for i, move in moves {
    if i > 0 {
      sentence.add(if i == moves.size - 1 { " or " } else { ", " })
    }

    sentence.add(move.phrase)
  }

  "{sentence[..1].upper_ascii()}{sentence[1..]}."
}
