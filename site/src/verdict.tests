import test_tabs { BrowserTab, css, open_tab }
import ./measuring { evening_slider, numbers }

with test_tabs

test "the knot is on the word that the label names, and the needle stops on it" {
  tab = open_tab("/")
  expect tab.texts(css(".verdict strong")) == ["The thread gives out at “mother”, 6.3 m short."]
  word = ".word[data-word='mother,']"
  expect numbers(tab, ".underline", "transform") == numbers(tab, word, "transform")
  knot = numbers(tab, ".speech .knot", "transform")
  expect tab.count(css(".loose")) == 1

  tab.type(evening_slider, "400")
  needle = numbers(tab, ".needle", "transform")
  expect (needle[0] - 600.0 - knot[0]).abs() < 0.02 and needle[1] == knot[1]
  expect tab.count(css(".loose")) == 0

  // "And finally, my" are the three words of her fifteen that he finishes.
  expect tab.count(css(".word:not(.done)")) == 12
}

test "in chunky drainpipes he never gets to her" {
  tab = open_tab("/")
  expect tab.has_text(css(".verdict"), "So near.")
  tab.type("Width of the legs", "0")
  tab.type("Fineness of the knit", "24")
  expect tab.has_text(css(".verdict"), "He never gets to her.")
}

test "if he rambles less, he finishes with a scrap to spare" {
  tab = open_tab("/")
  tab.type(evening_slider, "400")

  // This speech takes 37.85 m of his 39.97.
  tab.type("How much he rambles", "2")
  expect tab.texts(css(".verdict > *")) == [
    "The thread lasts, with a scrap to spare.",
    "He thanks his mother in full, and is still wearing 2.1 m of her wool.",
  ]
  expect tab.count(css(".word:not(.done), .knot, .needle")) == 0
  expect tab.attribute(css(".man"), "data-mood") == "triumphant"

  tab.type("Width of the legs", "10")
  expect tab.texts(css(".verdict strong")) == ["The thread lasts, with plenty to spare."]
}

test "the evening starts with a loose thread at his ankle" {
  tab = open_tab("/")
  tab.type(evening_slider, "0")

  // His ankles are at (425, 548), and the outside of a slim hem is 53 units from there.
  thread = numbers(tab, ".loose .strand", "d")
  expect (thread[0] - 478.0).abs() < 1.0 and 538.0 < thread[1] < 548.0
}

fn fits_its_label(tab: BrowserTab) -> Bool {
  label = tab.bounding_box(css(".verdict"))
  tab.bounding_boxes(css(".verdict > *")).all(words => {
    label.y < words.y and words.y + words.height < label.y + label.height
  })
}

test "on a small phone, the opening verdict fits its label" {
  tab = open_tab("/")
  tab.resize(360, 740)
  expect fits_its_label(tab)
}
