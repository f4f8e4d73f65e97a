import test_tabs { BrowserTab, css, open_tab }
import ./controls { evening_slider }
import ./geometry { Point, point }
import ./measuring { attribute_of, numbers, numbers_in }

with test_tabs

// The corners of a shape that has only straight sides.
fn corners_of(path: Str) -> List<Point> {
  var corners = List<Point>(), pen = Point {}
  for at, command in path.bytes {
    if command is not 'A'..='Z' | 'a'..='z' { continue }
    next = numbers_in(path[at + 1..])
    match command {
      'M' | 'L' => pen = point(next[0], next[1])
      'H' => pen.x = next[0]
      'V' => pen.y = next[0]
      'Z' => break
      else => panic("this side can't be measured")
    }

    corners.push(pen)
  }

  corners
}

// A spot is inside a shape if an odd number of its sides pass to the right of it.
fn is_inside(spot: Point, corners: [Point]) -> Bool {
  var crossings = 0
  for i, from in corners {
    to = corners[(i + 1) % corners.size]
    if (from.y > spot.y) == (to.y > spot.y) { continue }
    if from.toward(to, (spot.y - from.y) / (to.y - from.y)).x > spot.x { crossings += 1 }
  }

  crossings % 2 == 1
}

// Tries the middle of each unit square of a rectangle.
fn covers(corners: [Point], top_left: Point, bottom_right: Point) -> Bool {
  for x in top_left.x.to_int_clamped()..bottom_right.x.to_int_clamped() {
    for y in top_left.y.to_int_clamped()..bottom_right.y.to_int_clamped() {
      if not is_inside(point(F64(x) + 0.5, F64(y) + 0.5), corners) { return false }
    }
  }

  true
}

test "a shape doesn't cover a notch that's cut out of it" {
  notched = corners_of("M0 0H10V10L5 4L0 10Z")
  expect covers(notched, point(0.0, 0.0), point(10.0, 4.0))
  expect not covers(notched, point(0.0, 0.0), point(10.0, 6.0))
}

// A patch's second path is the one that's filled with its color.
const cloth = ".undershorts > g > path:nth-child(2)"
const skin = ".leg > path:nth-child(2)"

// Each half covers him from the waist to the fork of the trousers, and on down to his bare leg.
pub fn check_undershorts(tab: BrowserTab) {
  // A leg's outline starts and ends at its top.
  leg = numbers(tab, ".man > :first-child {skin}", "d")
  inside_leg = point(leg[0], leg[1])
  outside_leg = point(leg[leg.size - 2], leg[leg.size - 1])
  expect inside_leg.x < outside_leg.x and inside_leg.y == outside_leg.y
  for half in [":not([transform])", "[transform='scale(-1 1)']"] {
    patch = ".undershorts > {half} > path:nth-child(2)"
    expect tab.is_visible(css(patch))
    corners = corners_of(attribute_of(tab, patch, "d"))
    expect covers(corners, point(0.0, -298.0), point(44.0, -226.0))
    expect covers(corners, point(inside_leg.x, -226.0), outside_leg)
  }
}

test "his undershorts cover him, whatever his mood" {
  tab = open_tab("/")
  for (notch, mood) in [
    ("0", "assured"), ("200", "puzzled"), ("390", "anxious"), ("400", "dignified"),
  ] {
    tab.type(evening_slider, notch)
    expect tab.attribute(css(".man"), "data-mood") == mood
    check_undershorts(tab)
  }

  tab.click("Unpick the agent")
  expect tab.attribute(css(".man"), "data-mood") == "triumphant"
  check_undershorts(tab)
}

test "on the screen, his undershorts are solid blue, and reach from his waist to his legs" {
  tab = open_tab("/")
  tab.type(evening_slider, "400")
  expect tab.count(css("{cloth}[style='fill: rgb(169, 205, 228);']")) == 2
  [right, left] = tab.bounding_boxes(css(cloth)) else panic("there aren't two halves")
  expect left.x < right.x and left.x + left.width > right.x - 0.1

  // The pinholes show where the waist of the trousers was.
  waist = tab.bounding_box(css(".pinholes")).y
  for i, leg in tab.bounding_boxes(css(skin)) {
    half = [right, left][i]
    expect (half.y - waist).abs() < 3.0 and half.y + half.height > leg.y
    expect half.x < leg.x and leg.x + leg.width < half.x + half.width
  }
}
