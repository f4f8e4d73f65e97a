import test_tabs { BrowserTab, css, open_tab }
import ./controls { evening_slider, open_thanking }
import ./measuring { numbers }
import ./reading { check_gives_out, headline, is_described_with }
import ./samples { nearly_12_m }
import ./speech
import ./visit { Step, Visit, open_after }
import ./wording { Wording }

with test_tabs

test "the knot is on the word that the label names, and the needle stops on it" {
  tab = open_tab("/")
  check_gives_out(tab, "mother", "6.3 m")
  word = ".word[data-word='mother,']"
  expect numbers(tab, ".underline", "transform") == numbers(tab, word, "transform")
  knot = numbers(tab, ".speech .knot", "transform")
  expect tab.count(css(".loose")) == 1

  tab.type(evening_slider, "400")
  needle = numbers(tab, ".needle", "transform")
  expect (needle[0] - 600.0 - knot[0]).abs() < 0.02 and needle[1] == knot[1]
  expect tab.count(css(".loose")) == 0

  // "And finally, my" are the three words of her fifteen that he finishes.
  expect tab.count(css(".word:not(.done)")) == 12
}

test "in chunky drainpipes he never gets to her" {
  tab = open_tab("/")
  expect tab.has_text(css(".verdict"), "So near.")
  tab.type("Width of the legs", "0")
  tab.type("Fineness of the knit", "24")
  expect tab.has_text(css(".verdict"), "He never gets to her.")
}

const all_four_moves = "Widen the legs, knit them finer, ramble less or unpick someone."

test "the verdict leaves out a slider that's at its end" {
  (flare, row_count, ramble, news, advice) = each(
    (2, 32, 7, "“mother”, 6.3", "So near. {all_four_moves}"),
    (10, 32, 10, "“word”, 2.2", "So near. Knit them finer, ramble less or unpick someone."),
    (0, 45, 10, "“trousers”, 3.4", "So near. Widen the legs, ramble less or unpick someone."),
    (0, 24, 0, "“Every”, 2.9", "So near. Widen the legs, knit them finer or unpick someone."),
    (0, 24, 10, "“deserving”, 27.6", "He never gets to her. {all_four_moves}"),
  )
  tab = open_after([:widen(flare), :knit(row_count), :ramble(ramble)])
  expect tab.texts(css(".verdict > *")) == ["The thread gives out at {news} m short.", advice]
}

test "rambling less is suggested even if it takes two notches to save any thread" {
  tab = open_after([:widen(0), :knit(24), :ramble(2), :snip(:agent)])
  expect tab.has_text(css(".verdict"), all_four_moves)
  verdict = tab.texts(css(".verdict > *"))
  tab.type("How much he rambles", "1")
  expect tab.texts(css(".verdict > *")) == verdict
}

test "if he rambles less, he finishes with a scrap to spare" {
  tab = open_tab("/")
  tab.type(evening_slider, "400")

  // This speech takes 37.85 m of his 39.97.
  tab.type("How much he rambles", "2")
  expect tab.texts(css(".verdict > *")) == [
    "The thread lasts, with a scrap to spare.",
    "He thanks his mother in full, and is still wearing 2.1 m of her wool.",
  ]
  expect tab.count(css(".word:not(.done), .knot, .needle")) == 0
  expect tab.attribute(css(".man"), "data-mood") == "triumphant"

  tab.type("Width of the legs", "10")
  expect headline(tab) == "The thread lasts, with plenty to spare."
}

test "with exactly enough, he thanks her with the last of her wool" {
  tab = open_after([:widen(0), :knit(33), :ramble(2), :drag(400)])
  expect tab.texts(css(".verdict > *")) == [
    "The thread lasts, to the very last stitch.",
    "He thanks his mother in full, with the last of her wool.",
  ]
  expect tab.count(css(".loose")) == 0
}

test "if he finishes with 5,782 mm, nobody is told that it's a scrap" {
  tab = open_after([:ramble(1), :drag(400)])
  expect tab.texts(css(".verdict > *")) == [
    "The thread lasts, with plenty to spare.",
    "He thanks his mother in full, and is still wearing 5.7 m of her wool.",
  ]
  expect is_described_with(tab, "his hems at his hips")
}

test "a screen reader hears of a scrap at 2,998 mm, and not at 3,098" {
  tab = open_after([:drag(369)])
  expect is_described_with(tab, "his hems at his hips")
  tab.type(evening_slider, "370")
  expect is_described_with(tab, "a scrap of trousers above his undershorts")
}

test "the evening starts with a loose thread at his ankle" {
  tab = open_tab("/")
  tab.type(evening_slider, "0")

  // His ankles are at (425, 548), and the outside of a slim hem is 53 units from there.
  thread = numbers(tab, ".loose .strand", "d")
  expect (thread[0] - 478.0).abs() < 1.0 and 538.0 < thread[1] < 548.0
}

test "as the page opens, the needle doesn't touch the label" {
  tab = open_tab("/")
  tab.resize(1280, 800)
  expect not tab.bounding_box(css(".needle")).overlaps(tab.bounding_box(css(".verdict")))
}

test "in any window, the needle has room between the label and the top of every word" {
  set_time_limit(120s)
  tab = open_tab("/")
  for (width, height) in [
    (320, 640), (899, 700), (900, 700), (1100, 800), (1200, 800), (1280, 720), (1366, 650),
    (1920, 950), (2560, 1300),
  ] {
    tab.resize(width, height)
    label = tab.bounding_box(css(".verdict"))
    needle = tab.bounding_box(css(".needle"))
    for word in tab.bounding_boxes(css(".word")) {
      // Their boxes leave out the needle's outline and the label's shadow.
      expect word.y - needle.height > label.y + label.height + 2.0
    }
  }
}

fn fits_its_label(tab: BrowserTab) -> Bool {
  label = tab.bounding_box(css(".verdict"))
  tab.bounding_boxes(css(".verdict > *")).all(words => {
    label.y < words.y and words.y + words.height < label.y + label.height
  })
}

// These lead through each kind of verdict, and end with one of the longest.
const through_each_verdict: List<(Step, Text)> = [
  (:ramble(7), "So near."),
  (:ramble(2), "a scrap to spare"),
  (:knit(33), "plenty to spare"),
  (:widen(0), "the very last stitch"),
  (:knit(24), "He never gets to her."),
  (:ramble(10), "“deserving”, 27.6 m short."),
]

test "at any width, each kind of verdict fits its label, and doesn't move the sliders" {
  set_time_limit(120s)
  tab = open_tab("/")
  (width, height) = each(
    (320, 600),
    (360, 600),
    (390, 600),
    (480, 600),
    (900, 600),
    (1100, 600),
    (1100, 800),
    (1200, 800),
    (1366, 650),
  )
  tab.resize(width, height)
  sliders = tab.bounding_box(css(".settings"))
  var visit = Visit {}
  for (step, news) in through_each_verdict {
    visit.take_step(tab, step)
    expect tab.has_text(css(".verdict"), news)
    expect fits_its_label(tab)
    expect tab.bounding_box(css(".settings")) == sliders
  }
}

test "a scrap is anything from a millimetre to three metres" {
  expect [0, 1, 3000, 3001].map(spare => good_news(remnant(spare)).contains("a scrap"))
    == [false, true, true, false]
}

test "none of his own words needs the smaller type" {
  expect speech.draft(10).all(word => word.lettering.width <= widest_at_full_size)
}

test "a guest's word fits the label, however wide, and doesn't move the sliders" {
  set_time_limit(120s)

  // The first is the widest of all, and the others only just stay at full size.
  word = each("W".repeat(20), "W".repeat(7), "!".repeat(20), "T".repeat(12))
  tab = open_thanking([Wording("Al", "{word} {word}"), Wording("Bo", nearly_12_m)])
  tab.type("Fineness of the knit", "31")
  for (width, height) in [(320, 600), (480, 600), (900, 600), (1200, 800), (1280, 800)] {
    tab.resize(width, height)
    tab.type("Width of the legs", "0")
    sliders = tab.bounding_box(css(".settings"))
    tab.type("Width of the legs", "2")
    expect tab.has_text(css(".verdict"), "“{word}”")
    expect fits_its_label(tab) and not tab.overflows_horizontally(css(".verdict, html"))
    expect tab.bounding_box(css(".settings")) == sliders
  }
}
