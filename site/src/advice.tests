import ./scale { every_pattern, every_unpicking }
import ./visit { Visit }

test suggest {
  [:unpick]                      => "Unpick someone."
  [:ramble_less, :unpick]        => "Ramble less or unpick someone."
  [:widen, :knit_finer, :unpick] => "Widen the legs, knit them finer or unpick someone."
}

test "in every setting that leaves him short, the advice is just the moves that would help" {
  set_time_limit(120s)
  ramble = each(0..=speech.most_ramble)
  for pattern in every_pattern() {
    for unpicked in every_unpicking() {
      visit = Visit { flare: pattern.flare, row_count: pattern.row_count, ramble, unpicked }
      if visit.shortfall() <= 0 { continue }
      expect suggest(open_moves(pattern, ramble, unpicked)) == visit.advice()
    }
  }
}
