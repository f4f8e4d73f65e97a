import test_tabs { css }
import ./measuring { loose_length }
import ./visit { open_after }

with test_tabs

test "without the agent, the end that dangles can be seen, and is no more than his 46 mm" {
  tab = open_after([:snip(:agent), :drag(400)])
  expect loose_length(tab) <= 46.0
  expect tab.bounding_box(css(".loose .strand")).height > 8.0
}

test "without the committee, he has 1,873 mm, and the whole end dangles" {
  expect (loose_length(open_after([:snip(:committee), :drag(400)])) - 113.4).abs() < 0.1
}
