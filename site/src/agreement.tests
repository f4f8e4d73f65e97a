// After each step of a visit, the drawing is read back and compared with the model in visit.tests.
import test_tabs { BrowserTab, css, open_tab, wait }
import ./controls { evening_slider }
import ./geometry { Point, point }
import ./man { check_undershorts }
import ./measuring {
  check_dangling_end, dashes_of, end_of, loops_match, numbers, points, position_of, stitches_match,
  thread_in, thread_in_trousers, thread_in_words, widest_gap,
}
import ./reading {
  check_gives_out, headline, heard, is_described_with, names_on_graph, position_in_speech, used,
}
import ./speech { Topic }
import ./thread { in_words }
import ./visit { Step, Visit, count_off }

with test_tabs

// Points are written to two decimal places.
fn is_same_spot(a: Point, b: Point) -> Bool { a.distance_to(b) < 0.03 }

fn nth_word(index: Int) -> Text { ".word:nth-child({index + 1})" }

fn check_speech(tab: BrowserTab, visit: Visit) {
  words = visit.words()
  (done, along) = count_off(visit.costs(), visit.said())
  expect tab.count(css(".word")) == words.size
  expect tab.count(css(".word.done")) == done
  expect tab.count(css(".word .strand")) == done + min(along, 1)
  expect tab.count(css(".needle")) == if done < words.size { 1 } else { 0 }
  expect tab.count(css(".heart")) == if done < words.size { 0 } else { 2 }
  if done == words.size { return }

  // The needle is at the end of the stitches. It's drawn from the stage, 600 units to the left.
  word = nth_word(done)
  expect tab.attribute(css(word), "data-word") == words[done].text
  tip = if along > 0 {
    end_of(tab, "{word} .strand")
  } else {
    points(tab, "{word} .pencil", "d")[0]
  }

  expect is_same_spot(position_of(tab, ".needle"), point(600.0, 0.0) + position_of(tab, word) + tip)
}

fn check_good_news(tab: BrowserTab, spare: Int) {
  for (words, is_so) in [
    ("to the very last stitch", spare == 0),
    ("with the last of her wool", spare == 0),
    ("still wearing {in_words(spare)} of her wool", spare > 0),
    ("a scrap to spare", 0 < spare <= 3000),
    ("plenty to spare", spare > 3000),
  ] {
    expect tab.has_text(css(".verdict"), words) == is_so
  }
}

fn check_knot(tab: BrowserTab, visit: Visit) {
  spare = visit.rows().sum() - visit.costs().sum()
  if spare >= 0 {
    expect tab.count(css(".knot, .underline")) == 0
    check_good_news(tab, spare)
    return
  }

  (finished, along) = count_off(visit.costs(), visit.rows().sum())
  last = visit.words()[finished]
  check_gives_out(tab, last.bare(), in_words(-spare))
  how_near = if last.topic == :mother { "So near." } else { "He never gets to her." }
  expect tab.texts(css(".verdict p")) == ["{how_near} {visit.advice()}"]

  // The knot is on that word's pencil line, as far along it as the thread will go.
  word = nth_word(finished)
  expect tab.attribute(css(word), "data-word") == last.text
  expect position_of(tab, ".underline") == position_of(tab, word)
  stitches = last.lettering.stitches.map(stitch => Int(stitch.length))
  spot = spot_along(points(tab, "{word} .pencil", "d"), stitches, along)
  expect is_same_spot(position_of(tab, ".speech .knot"), position_of(tab, word) + spot)
}

// Each stitch has two holes. A thread that ends with a stitch stays in that stitch's second hole.
fn spot_along(holes: [Point], stitches: [Int], thread: Int) -> Point {
  (sewn, rest) = count_off(stitches, thread)
  if rest == 0 and sewn > 0 { return holes[2 * sewn - 1] }
  holes[2 * sewn].toward(holes[2 * sewn + 1], F64(rest) / F64(stitches[sewn]))
}

// His ankles are at (425, 548), and his waist is 300 units above them.
const ankles = point(425.0, 548.0)

fn hem_level(rows: [Int], thread: Int) -> F64 {
  (gone, along) = count_off(rows, thread)
  part = if along > 0 { F64(along) / F64(rows[gone]) } else { 0.0 }
  ankles.y - 300.0 * (F64(gone) + part) / F64(rows.size)
}

fn check_man(tab: BrowserTab, visit: Visit) {
  rows = visit.rows()
  (gone, along) = count_off(rows, visit.said())
  expect tab.count(css(".course")) == rows.size
  expect tab.count(css(".loops[d='']")) == gone
  expect tab.count(css(".course:nth-child(-n+{gone}) > :not([d=''])")) == 0
  expect tab.count(css(".loose")) == if gone < rows.size { 1 } else { 0 }

  is_finished = visit.said() == visit.costs().sum()
  mood = tab.attribute(css(".man"), "data-mood")
  expect (mood == "triumphant") == is_finished
  expect (mood == "dignified") == (gone == rows.size and not is_finished)
  if gone == rows.size { return }

  // The lowest row has what's left of it, and the loose thread leaves from its first loop.
  lowest = ".course:nth-child({gone + 1}) .loops"
  expect loops_match(2.0 * thread_in(tab, lowest), rows[gone] - along)
  row_height = 300.0 / F64(rows.size)
  first_loop = ankles + points(tab, lowest, "d")[0]
  start = points(tab, ".loose .strand", "d")[0]
  expect is_plotted_at(start, point(first_loop.x, ankles.y - (F64(gone) + 0.5) * row_height))
  expect (first_loop.y - start.y).abs() < 0.52 * row_height
  if is_finished {
    check_dangling_end(tab, rows.sum() - visit.said())
  } else {
    eye = position_of(tab, ".needle") + point(17.0, -29.0)
    expect is_same_spot(end_of(tab, ".loose .strand"), eye)
  }
}

// The plot is 282 units wide, from x = 44, and spans the whole speech.
fn plotted(rows: [Int], need: Int, thread: Int) -> Point {
  point(44.0 + 282.0 * F64(thread) / F64(need), hem_level(rows, thread))
}

// A height is rounded down to a thousandth of a row and then to a millimetre. That loses under
// 1.04 mm, or 0.346 units, and writing the point down can add 0.005.
fn is_plotted_at(drawn: Point, exact: Point) -> Bool {
  (drawn.x - exact.x).abs() < 0.02 and -0.01 < drawn.y - exact.y < 0.351
}

// A line has a straight part for each row that `thread` millimetres reach.
fn check_line(tab: BrowserTab, selector: Str, visit: Visit, thread: Int) {
  (rows, need) = (visit.rows(), visit.costs().sum())
  (gone, along) = count_off(rows, thread)
  holes = points(tab, selector, "d")
  expect holes.size == 2 * (gone + min(along, 1))
  for i, hole in holes {
    expect is_plotted_at(hole, plotted(rows, need, min(rows[..(i + 1) / 2].sum(), thread)))
  }
}

// However long a row's part of the line is, its dashes run all the way along it.
fn check_dashes(tab: BrowserTab, selector: Str, rule: Str) {
  (dash, gap) = dashes_of(rule)
  for ends in points(tab, selector, "d").chunks(2) {
    expect min(gap, ends[0].distance_to(ends[1]) - dash) <= widest_gap
  }
}

fn marker(tab: BrowserTab) -> Point {
  bead = ".now > :first-child"
  point(numbers(tab, bead, "cx")[0], numbers(tab, bead, "cy")[0])
}

fn check_graph(tab: BrowserTab, visit: Visit) {
  (rows, need) = (visit.rows(), visit.costs().sum())
  expect is_plotted_at(marker(tab), plotted(rows, need, visit.said()))
  expect (numbers(tab, ".graph .level", "d")[1] - marker(tab).y).abs() < 0.01
  if rows.sum() < need {
    expect is_plotted_at(position_of(tab, ".graph .knot"), plotted(rows, need, rows.sum()))
  }

  check_line(tab, ".rise .strand", visit, visit.said())
  check_dashes(tab, ".rise .strand", ".rise")
  check_line(tab, ".graph .pencil", visit, visit.length())
  for (style, flare) in [("drainpipes", 0), ("flares", 10)] {
    other = Visit { ..visit, flare }
    check_line(tab, "[data-style={style}] path", other, other.length())
    check_dashes(tab, "[data-style={style}] path", ".comparison path")
  }
}

fn check_bands(tab: BrowserTab, visit: Visit) {
  (words, costs) = (visit.words(), visit.costs())
  units_per_mm = 282.0 / F64(costs.sum())
  guests = visit.guests.filter(guest => not guest.is_unpicked).map(guest => guest.name)
  expect tab.count(css(".band")) == 7 - visit.unpicked.size + guests.size
  expect names_on_graph(tab)
    == visit.order.filter(name => guests.has(name) or words.any(word => word.topic.name == name))
  for topic in Topic.all {
    first = words.find_where(word => word.topic == topic) else continue
    end = first + words.count(word => word.topic == topic)
    band = "[data-topic={topic.name}] rect"
    expect (numbers(tab, band, "x")[0] - 44.0 - units_per_mm * F64(costs[..first].sum())).abs()
      < 0.01
    expect (numbers(tab, band, "width")[0] - units_per_mm * F64(costs[first..end].sum())).abs()
      < 0.01
  }
}

fn check_annotations(tab: BrowserTab, visit: Visit) {
  rows = visit.rows()
  shin_row = in_words(rows[rows.size * 200 / 900])
  thigh_row = in_words(rows[rows.size * 680 / 900])
  expect tab.texts(css(".pace")) == ["A thigh row lasts {thigh_row}", "A shin row lasts {shin_row}"]

  // The bracket runs from where the drainpipes' line ends to where the flares' does.
  from = end_of(tab, "[data-style=drainpipes] path").x
  to = end_of(tab, "[data-style=flares] path").x
  expect tab.count(css(".purchase")) == if from < to { 1 } else { 0 }
  if from < to {
    bracket = numbers(tab, ".purchase path", "d")
    expect (bracket[0] - from).abs() < 0.01 and (bracket[3] - to).abs() < 0.01
  }
}

fn check_notes(tab: BrowserTab, visit: Visit) {
  (rows, words) = (visit.rows(), visit.words())
  (shin_row, thigh_row) = (rows[rows.size * 200 / 900], rows[rows.size * 680 / 900])
  extra = Visit { ..visit, flare: 10 }.rows().sum() - Visit { ..visit, flare: 0 }.rows().sum()
  var longest = 0
  for topic in Topic.all {
    paragraph = words.filter(word => word.topic == topic)
    longest = max(longest, paragraph.sum(word => word.lettering.length()))
  }

  expect tab.texts(css(".notes b")) == [
    in_words(shin_row), in_words(thigh_row), in_words(extra), in_words(longest), "{words.size}",
    in_words(visit.costs().sum()), in_words(rows.sum()),
  ]
  expect tab.has_text(css(".notes"), "climbs steeply") == (F64(shin_row) <= 0.75 * F64(thigh_row))
}

const hems_from_height: List<(Int, Text)> = [
  (0, "his hems at his ankles"),
  (60, "his hems on his shins"),
  (350, "his hems at his knees"),
  (450, "his hems on his thighs"),
  (750, "his hems at his hips"),
  (900, "only his undershorts and his dignity"),
]

// Someone who can't see the page is told about the same moment.
fn check_descriptions(tab: BrowserTab, visit: Visit) {
  words = visit.words().map(word => word.text)
  expect heard(tab) == words.join(" ")

  (done, _) = count_off(visit.costs(), visit.said())
  expect position_in_speech(tab) == match words.get(done) {
    some(word) => "Word {done + 1} of {words.size}: {word}"
    none => "The end of the speech"
  }

  height = (3.0 * (ankles.y - marker(tab).y)).round()
  hems = hems_from_height.last_where(entry => F64(entry.0) <= height) else panic("it's underground")
  left = visit.rows().sum() - visit.said()
  wearing = if 0 < left <= 3000 { "a scrap of trousers above his undershorts" } else { hems.1 }
  expect is_described_with(tab, wearing)
}

fn check_thread(tab: BrowserTab, visit: Visit) {
  said = visit.said()
  expect used(tab) == in_words(said)
  expect tab.value(evening_slider) == "{visit.notch()}"
  expect stitches_match(thread_in_words(tab), said)
  expect loops_match(thread_in_trousers(tab), visit.rows().sum() - said)
}

fn check_page(tab: BrowserTab, visit: Visit) {
  check_thread(tab, visit)
  check_man(tab, visit)
  check_graph(tab, visit)
  check_bands(tab, visit)
  check_annotations(tab, visit)
  check_notes(tab, visit)
  check_speech(tab, visit)
  check_knot(tab, visit)
  check_descriptions(tab, visit)
}

// Before he has begun, no change of settings could move the needle or the hem.
const under_way = Step.drag(109)

fn check_visit(steps: [Step]) -> BrowserTab {
  tab = open_tab("/")
  var visit = Visit {}
  check_page(tab, visit)
  visit.take_step(tab, under_way)
  for step in steps {
    visit.take_step(tab, step)
    check_page(tab, visit)
  }

  tab
}

test "without the rivals he still falls short, and the knot and the needle are on “this”" {
  tab = check_visit([:snip(:rivals), :drag(400)])
  check_gives_out(tab, "this", "1.6 m")
  expect position_of(tab, ".underline") == position_of(tab, "[data-word=this]:not(.done)")
}

test "whoever is unpicked, before the knot or after it, the knot and the needle follow" {
  topic = each(Topic.committee, Topic.agent, Topic.rivals, Topic.teacher, Topic.cat)
  tab = check_visit([:ramble(10), :knit(24), :snip(topic), :drag(400)])
  expect tab.count(css(".speech .knot")) == 1
}

test "when the thread ends with a word, the knot is at the start of the next" {
  tab = check_visit([:ramble(3), :widen(3), :knit(24), :snip(:rivals), :drag(400)])
  expect tab.has_text(css(".verdict"), "gives out at “who”")
  expect tab.count(css(".word:not(.done) .strand")) == 0
}

test "when the thread ends with the speech, there's no knot" {
  tab = check_visit([:ramble(2), :widen(0), :knit(33), :drag(400)])
  expect headline(tab) == "The thread lasts, to the very last stitch."
}

test "in every knit, the graph is level with his hems" {
  set_time_limit(120s)
  _ = check_visit([Step.drag(270)] + List.filled_by(22, i => Step.knit(24 + i)))
}

test "with each slider at either end, they agree from the first stitch to the last" {
  set_time_limit(120s)
  settings = [Step.widen(each(0, 10)), :knit(each(24, 45)), :ramble(each(0, 10))]
  _ = check_visit(settings + [0, 1, 133, 399, 400].map(notch => Step.drag(notch)))
}

test "they agree while he speaks by himself" {
  set_time_limit(120s)
  tab = open_tab("/")
  tab.set_frame_rate(5)
  var visit = Visit {}
  for step in [Step.knit(27), :snip(:rivals), :drag(370)] { visit.take_step(tab, step) }
  tab.click("Let him speak")
  for _ in 0..8 {
    wait(400ms)

    // How far along the graph the marker is says which moment all the rest has to show.
    along = (marker(tab).x - 44.0) / 282.0
    visit.place = (along * F64(visit.costs().sum())).round().to_int_clamped()
    check_page(tab, visit)
  }

  expect visit.said() == visit.length()
}

test "a slider that's left on its notch keeps his exact place" {
  _ = check_visit([:drag(1), :widen(3), :drag(1)])
}

test "they agree where rounding takes just over a millimetre off the hem's height" {
  _ = check_visit([:widen(0), :drag(3), :widen(1), :knit(25)])
}

test "the notes follow the cut, and forget a longest paragraph that's unpicked" {
  _ = check_visit([:widen(5), :widen(6), :ramble(10), :snip(:committee)])
}

test "a reload keeps the settings and who is unpicked, and goes back to the start of the evening" {
  tab = check_visit([:widen(5), :knit(27), :ramble(3), :snip(:cat), :drag(each(200, 400))])
  tab.reload()
  check_page(tab, Visit { flare: 5, row_count: 27, ramble: 3, unpicked: [:cat] })
}

test "they agree as guests are added, unpicked, reworded and removed, and after a reload" {
  set_time_limit(120s)
  tab = open_tab("/")
  var visit = Visit {}
  for step in [Step.widen(each(2, 10)), :drag(each(380, 400))] { visit.take_step(tab, step) }
  for step in [
    Step.thank(:zoe), :thank(:ann_briefly), :thank(:dot), :alter(1, :snip),
    :alter(1, :reword(:wife)), :alter(0, :remove), :alter(0, :snip), :thank(:ann),
  ] {
    visit.take_step(tab, step)
    check_page(tab, visit)
  }

  tab.reload()
  check_page(tab, Visit { ..visit, place: 0 })
}

test "they agree as guests are moved among other changes, and after a reload" {
  set_time_limit(120s)
  tab = open_tab("/")
  var visit = Visit {}
  for step in [Step.drag(each(330, 400)), :thank(:wife), :thank(:zoe), :snip(:teacher)] {
    visit.take_step(tab, step)
  }

  for step in [
    Step.alter(0, :earlier), :alter(1, :earlier), :alter(0, :later), :alter(0, :earlier),
    :alter(0, :earlier), :ramble(0),
  ] {
    visit.take_step(tab, step)
    check_page(tab, visit)
  }

  tab.reload()
  check_page(tab, Visit { ..visit, place: 0 })
}

test "after a move, thread that Unpick gave back isn't used again by Restore" {
  set_time_limit(120s)
  _ = check_visit([
    :thank(:zoe), :widen(10), :drag(390), :snip(:cat), :alter(0, :earlier), :snip(:cat),
  ])
}

type Steps = List<Step> where it.size <= 8

// Reading the page is slow, so this reads it only after the last step.
test "they agree after any steps" (steps: Steps) {
  set_time_limit(120s)
  tab = open_tab("/")
  var visit = Visit {}
  visit.take_step(tab, under_way)
  for step in steps { visit.take_step(tab, step) }
  check_page(tab, visit)
  check_undershorts(tab)
}
