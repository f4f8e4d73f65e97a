import test_tabs { BrowserTab, css, open_tab, wait }
import ./controls { evening_slider, open_mid_speech, open_thanking, unpick_all_five }
import ./geometry { Point, point }
import ./gestures { Gesture, land }
import ./measuring { dashes_of, numbers, points, position_of, widest_gap }
import ./reading { check_gives_out, used }
import ./samples { nearly_12_m }
import ./wording { Wording }

with test_tabs

// The plot is 282 units wide, from x = 44, and the opening speech takes 46.294 m.
fn x_for(metres: F64) -> F64 { 44.0 + 282.0 * metres / 46.294 }

fn is_close(a: F64, b: F64) -> Bool { (a - b).abs() < 0.4 }

fn ends_at(tab: BrowserTab, selector: Str, x: F64, y: F64) -> Bool {
  line = numbers(tab, selector, "d")
  is_close(line[line.size - 2], x) and is_close(line[line.size - 1], y)
}

test "the man, the graph and the speech show the same moment" {
  tab = open_mid_speech()

  // The first 11 rows hold 10.4 m, so 10.891 m is 11.5 rows of 32, or 107.8 units above the ankle.
  expect tab.count(css(".loops[d='']")) == 11
  (x, y) =
    (numbers(tab, ".now > :first-child", "cx")[0], numbers(tab, ".now > :first-child", "cy")[0])
  expect is_close(x, x_for(10.891)) and is_close(y, 548.0 - 107.8)
  expect is_close(numbers(tab, ".loose .strand", "d")[1], y)
  expect ends_at(tab, ".rise .strand", x, y)

  // The committee runs from 4.244 m to 12.441 m.
  expect is_close(numbers(tab, "[data-topic=committee] rect", "x")[0], x_for(4.244))
  expect is_close(numbers(tab, "[data-topic=agent] rect", "x")[0], x_for(12.441))
  expect tab.count(css("[data-word='subcommittee,']:not(.done) .strand")) == 1
}

test "the loose thread runs from the last loop to the eye of the needle" {
  tab = open_mid_speech()

  // Row 11 unravels from the left, and has just crossed to the inside of the second leg.
  expect is_close(numbers(tab, ".loose .strand", "d")[0], 425.0 + 17.9)
  tip = numbers(tab, ".needle", "transform")
  expect ends_at(tab, ".loose .strand", tip[0] + 17.0, tip[1] - 29.0)
}

test "each line ends where its own trousers would leave him" {
  tab = open_tab("/")
  expect ends_at(tab, ".graph .pencil", x_for(39.97), 248.0)
  expect ends_at(tab, "[data-style=drainpipes] path", x_for(36.71), 248.0)

  // Flares have 6.626 m left, which is their top 4.39 rows.
  expect ends_at(tab, "[data-style=flares] path", 326.0, 248.0 + 4.39 * 300.0 / 32.0)
}

test "the knot is at the waist, and the bracket runs from drainpipes to flares" {
  tab = open_tab("/")
  knot = numbers(tab, ".graph .knot", "transform")
  expect is_close(knot[0], x_for(39.97)) and knot[1] == 248.0
  bracket = numbers(tab, ".purchase path", "d")
  expect is_close(bracket[0], x_for(36.71)) and bracket[3] == 326.0

  tab.type("How much he rambles", "0")
  expect tab.count(css(".graph .knot, .purchase")) == 0
}

test "a row at the shin is about half of one at the thigh, until the legs are flared" {
  tab = open_tab("/")
  expect tab.texts(css(".pace")) == ["A thigh row lasts 1.7 m", "A shin row lasts 96 cm"]
  tab.type("Width of the legs", "10")
  expect tab.texts(css(".pace"))[1] == "A shin row lasts 1.7 m"
}

test "dragging along the graph moves the evening, as far as the knot, until it's let go" {
  tab = open_mid_speech()
  tab.point_at(css(".graph"), 185.0, 400.0)
  expect used(tab) == "10.8 m"
  tab.pointer_down()
  expect used(tab) == "23.1 m"
  tab.point_at(css(".graph"), 500.0, 400.0)
  expect used(tab) == "39.9 m" and tab.value(evening_slider) == "400"
  tab.point_at(css(".graph"), 5.0, 400.0)
  tab.pointer_up()
  tab.point_at(css(".graph"), 185.0, 400.0)
  expect used(tab) == "0 cm"
}

test "he speaks on through a right click on the graph, and stops for a left one" {
  set_time_limit(120s)
  tab = open_tab("/")
  tab.resize(1280, 800)
  tab.set_frame_rate(2)
  tab.click("Let him speak")
  tab.point_at(css(".graph"), 185.0, 398.0)
  tab.right_click(css(".graph"))
  wait(1s)
  expect tab.is_visible("Pause") and 1 <= (tab.value(evening_slider).to_int() else 0) <= 10

  tab.point_at(css(".graph"), 185.0, 398.0)
  tab.pointer_down()
  tab.pointer_up()
  wait(1s)
  expect tab.is_visible("Let him speak") and used(tab) == "23.1 m"
}

test "a finger that scrolls past the graph leaves the evening alone, and one that slides moves it" {
  tab = open_mid_speech()
  tab.resize(390, 800)
  tab.finger_down(css(".graph"), 185.0, 500.0)
  tab.finger_move(css(".graph"), 185.0, 400.0)
  tab.finger_up()
  expect used(tab) == "10.8 m"

  tab.finger_down(css(".graph"), 185.0, 500.0)
  tab.finger_move(css(".graph"), 330.0, 500.0)
  tab.cancel_touch()
  tab.point_at(css(".graph"), 100.0, 500.0)
  expect used(tab) == "39.9 m"
}

test "a finger that wobbles before it scrolls leaves the evening alone" {
  tab = open_mid_speech()
  tab.resize(390, 800)
  tab.finger_down(css(".graph"), 185.0, 500.0)
  tab.finger_move(css(".graph"), 188.0, 500.0)
  tab.finger_move(css(".graph"), 188.0, 350.0)
  tab.finger_up()
  expect used(tab) == "10.8 m"
}

// A real finger drifts a little before it does what it came to do.
const drifts = [point(0.0, 0.0), point(8.0, 0.0), point(-6.0, 3.0), point(0.0, -3.0)]

test "a tap or a slide moves the evening, even if the finger drifts first" {
  set_time_limit(120s)
  tab = open_mid_speech()
  tab.resize(390, 800)
  graph = css(".graph")
  land(tab, graph, 185.0, 500.0, each(drifts))
  if each("tap", "slide") == "slide" {
    // The evening follows before the finger lifts, even if it strays upward on its way back.
    tab.finger_move(graph, 30.0, 500.0)
    expect used(tab) == "0 cm"
    tab.finger_move(graph, 185.0, 300.0)
    expect used(tab) == "23.1 m"
  }

  tab.finger_up()
  expect used(tab) == "23.1 m"
}

// slider.tests tries every gesture on the graph, without the drift.
test "no other gesture moves the evening, even if the finger drifts first" {
  set_time_limit(120s)
  tab = open_mid_speech()
  tab.resize(390, 800)
  gesture = each(
    Gesture.scroll, :scroll_slanting_right, :pinch_by_second_finger, :pinch_from_here,
    :two_fingers_rest,
  )
  gesture.begin(tab, css(".graph"), 185.0, 500.0, drift: each(drifts))
  gesture.end(tab)
  expect used(tab) == "10.8 m"
}

test "in a short speech, the stitched line still reaches the marker" {
  tab = open_tab("/")
  tab.type("Width of the legs", "10")
  tab.type("How much he rambles", "0")
  unpick_all_five(tab)
  tab.type(evening_slider, "75")

  // He's into his fifth word, and still on the first row.
  [start, end] = points(tab, ".rise .strand", "d") else panic("that isn't one row")
  (dash, gap) = dashes_of(".rise")
  expect start.distance_to(end) % (dash + gap) - dash <= widest_gap
}

test "in the longest speech, the graph's labels stay on it, and clear of each other" {
  set_time_limit(120s)
  tab = open_thanking(["Al", "Bo", "Cy"].map(name => Wording(name, nearly_12_m)))
  tab.type("How much he rambles", "10")
  tab.resize(each(320, 1280), 800)
  for rows in [24, 30, 37, 39, 45] {
    tab.type("Fineness of the knit", "{rows}")
    graph = tab.bounding_box(css(".graph"))
    labels = tab.bounding_boxes(css(".graph text:not(.band *, .heading)"))
    for i, label in labels {
      expect label.x > graph.x - 1.0 and not labels[..i].any(other => other.overlaps(label))
    }
  }
}

// Where the labels of the thigh and the shin start.
fn paces(tab: BrowserTab) -> (Point, Point) {
  (position_of(tab, ".pace:has(+ .pace)"), position_of(tab, ".pace + .pace"))
}

// The bracket's two ends, and where its label is anchored.
fn purchase(tab: BrowserTab) -> (F64, F64, F64) {
  bracket = numbers(tab, ".purchase path", "d")
  (bracket[0], bracket[3], numbers(tab, ".purchase text", "x")[0])
}

test "as the page opens, the labels of the bracket and the thigh are on the left of the lines" {
  tab = open_tab("/")
  (from, _, label) = purchase(tab)
  expect tab.texts(css(".purchase text[text-anchor=end]")) == ["flares buy him this"]
  expect is_close(label, from - 13.0)
  expect paces(tab) == (point(51.0, 297.33), point(236.0, 481.33))
}

test "in a long speech, one is centred over the bracket, and the other is above the shin's" {
  tab = open_thanking(["Al", "Bo", "Cy"].map(name => Wording(name, nearly_12_m)))
  check_gives_out(tab, "speech", "42.1 m")
  (from, to, label) = purchase(tab)
  expect tab.texts(css(".purchase text[text-anchor=middle]")) == ["flares buy him this"]
  expect is_close(label, (from + to) / 2.0)
  expect paces(tab) == (point(236.0, 339.33), point(236.0, 481.33))
}

test "in a short speech, the shin's label goes above the lines, under the thigh's" {
  tab = open_tab("/")
  unpick_all_five(tab)
  expect paces(tab) == (point(51.0, 297.33), point(51.0, 390.67))
}
