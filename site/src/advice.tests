import ./samples { every_pattern, every_unpicking, nearly_12_m }
import ./visit { Thanks, Visit }
import ./wording { Wording }

test suggest {
  [:unpick]                      => "Unpick someone."
  [:ramble_less, :unpick]        => "Ramble less or unpick someone."
  [:widen, :knit_finer, :unpick] => "Widen the legs, knit them finer or unpick someone."
}

fn his_topics_without(unpicked: [Topic]) -> List<Topic> {
  speech.his_topics.filter(topic => not unpicked.has(topic))
}

test "in every setting that leaves him short, the advice is just the moves that would help" {
  set_time_limit(120s)
  ramble = each(0..=speech.most_ramble)
  for pattern in every_pattern() {
    for unpicked in every_unpicking() {
      visit = Visit { flare: pattern.flare, row_count: pattern.row_count, ramble, unpicked }
      if visit.shortfall() <= 0 { continue }
      expect suggest(open_moves(pattern, ramble, his_topics_without(unpicked))) == visit.advice()
    }
  }
}

// No other guests could leave him short where these don't.
test "with three guests at their longest, the advice is still just the moves that would help" {
  set_time_limit(120s)
  (ramble, flare) = (each(0..=speech.most_ramble), each(0, 9, 10))
  guests = ["A", "B", "C"].map(name => Thanks(Wording(name, "{nearly_12_m} i")))
  for row_count in [24, 44, 45] {
    for unpicked in every_unpicking() {
      visit = Visit { flare, row_count, ramble, unpicked, guests }
      if visit.shortfall() <= 0 { continue }
      topics = his_topics_without(unpicked) + [:first_guest, :second_guest, :third_guest]
      expect suggest(open_moves(Trousers { flare, row_count }, ramble, topics)) == visit.advice()
    }
  }
}
