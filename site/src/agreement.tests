// After each step of a visit, the drawing is read back and compared with the model in visit.tests.
import test_tabs { BrowserTab, css, open_tab }
import ./geometry { Point, point }
import ./measuring { end_of, points, position_of }
import ./speech { Topic }
import ./thread { in_words }
import ./visit { Step, Visit, count_off }

with test_tabs

// Points are written to two decimal places.
fn is_same_spot(a: Point, b: Point) -> Bool { a.distance_to(b) < 0.03 }

fn nth_word(index: Int) -> Text { ".word:nth-child({index + 1})" }

fn check_speech(tab: BrowserTab, visit: Visit) {
  words = visit.words()
  (done, along) = count_off(visit.costs(), visit.said())
  expect tab.count(css(".word")) == words.size
  expect tab.count(css(".word.done")) == done
  expect tab.count(css(".word .strand")) == done + min(along, 1)
  expect tab.count(css(".needle")) == if done < words.size { 1 } else { 0 }
  expect tab.count(css(".heart")) == if done < words.size { 0 } else { 2 }
  if done == words.size { return }

  // The needle is at the end of the stitches. It's drawn from the stage, 600 units to the left.
  word = nth_word(done)
  expect tab.attribute(css(word), "data-word") == words[done].text
  tip = if along > 0 {
    end_of(tab, "{word} .strand")
  } else {
    points(tab, "{word} .pencil", "d")[0]
  }

  expect is_same_spot(position_of(tab, ".needle"), point(600.0, 0.0) + position_of(tab, word) + tip)
}

fn check_knot(tab: BrowserTab, visit: Visit) {
  spare = visit.rows().sum() - visit.costs().sum()
  if spare >= 0 {
    expect tab.count(css(".knot, .underline")) == 0
    expect tab.has_text(css(".verdict"), "still wearing {in_words(spare)} of her wool")
    return
  }

  (finished, along) = count_off(visit.costs(), visit.rows().sum())
  last = visit.words()[finished]
  expect tab.texts(css(".verdict strong"))
    == ["The thread gives out at “{last.bare()}”, {in_words(-spare)} short."]
  expect tab.has_text(css(".verdict"), "So near.") == (last.topic == :mother)

  // The knot is on that word's pencil line, as far along it as the thread will go.
  word = nth_word(finished)
  expect tab.attribute(css(word), "data-word") == last.text
  expect position_of(tab, ".underline") == position_of(tab, word)
  stitches = last.lettering.stitches.map(stitch => Int(stitch.length))
  spot = spot_along(points(tab, "{word} .pencil", "d"), stitches, along)
  expect is_same_spot(position_of(tab, ".speech .knot"), position_of(tab, word) + spot)
}

// Each stitch has two holes. A thread that ends with a stitch stays in that stitch's second hole.
fn spot_along(holes: [Point], stitches: [Int], thread: Int) -> Point {
  (sewn, rest) = count_off(stitches, thread)
  if rest == 0 and sewn > 0 { return holes[2 * sewn - 1] }
  holes[2 * sewn].toward(holes[2 * sewn + 1], F64(rest) / F64(stitches[sewn]))
}

fn check_page(tab: BrowserTab, visit: Visit) {
  check_speech(tab, visit)
  check_knot(tab, visit)
}

fn check_visit(steps: [Step]) -> BrowserTab {
  tab = open_tab("/")
  var visit = Visit {}
  check_page(tab, visit)
  for step in steps {
    visit.take_step(tab, step)
    check_page(tab, visit)
  }

  tab
}

test "without the rivals he still falls short, and the knot and the needle are on “this”" {
  tab = check_visit([:snip(:rivals), :drag(400)])
  expect tab.texts(css(".verdict strong")) == ["The thread gives out at “this”, 1.6 m short."]
  expect position_of(tab, ".underline") == position_of(tab, "[data-word=this]:not(.done)")
}

test "whoever is unpicked, before the knot or after it, the knot and the needle follow" {
  topic = each(Topic.committee, Topic.agent, Topic.rivals, Topic.teacher, Topic.cat)
  tab = check_visit([:ramble(10), :knit(24), :snip(topic), :drag(400)])
  expect tab.count(css(".speech .knot")) == 1
}

test "when the thread ends with a word, the knot is at the start of the next" {
  tab = check_visit([:ramble(3), :widen(3), :knit(24), :snip(:rivals), :drag(400)])
  expect tab.has_text(css(".verdict"), "gives out at “who”")
  expect tab.count(css(".word:not(.done) .strand")) == 0
}

test "when the thread ends with the speech, there's no knot" {
  tab = check_visit([:ramble(2), :widen(0), :knit(33), :drag(400)])
  expect tab.texts(css(".verdict strong")) == ["The thread lasts, to the very last stitch."]
}
