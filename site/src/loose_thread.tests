import test_tabs { css }
import ./measuring { check_dangling_end, loops_match, loose_length, thread_in_trousers }
import ./samples { every_unpicking }
import ./visit { Step, Visit, open_after }

with test_tabs

test "without the agent, the end that dangles can be seen, and is no more than his 46 mm" {
  tab = open_after([:snip(:agent), :drag(400)])
  expect loose_length(tab) <= 46.0
  expect tab.bounding_box(css(".loose .strand")).height > 8.0
}

test "without the committee, he has 1,873 mm, and the whole end dangles" {
  expect (loose_length(open_after([:snip(:committee), :drag(400)])) - 113.4).abs() < 0.1
}

test "in every setting that leaves him under 13 cm, he's drawn with just that, and it's a scrap" {
  set_time_limit(120s)
  (flare, ramble) = (each(0..=10), each(0..=10))
  for row_count in 24..=45 {
    for unpicked in every_unpicking() {
      spare = -Visit { flare, row_count, ramble, unpicked }.shortfall()
      if spare is not 1..=129 { continue }
      steps = [Step.drag(400), :widen(flare), :knit(row_count), :ramble(ramble)]
      tab = open_after(steps + unpicked.map(topic => Step.snip(topic)))
      check_dangling_end(tab, spare)
      expect loops_match(thread_in_trousers(tab), spare)
      expect tab.has_text(css(".verdict"), "a scrap to spare")
      expect tab.count(css("[aria-label*='a scrap of trousers']")) == 1
      tab.close()
    }
  }
}
