// Helpers that read the drawing back, as someone with a ruler would.
import test_tabs { BrowserTab, css }
import ./geometry { Point, point }

// The numbers in an attribute, such as a path or a transform.
pub fn numbers(tab: BrowserTab, selector: Str, attribute: Str) -> List<F64> {
  numbers_in(attribute_of(tab, selector, attribute))
}

pub fn attribute_of(tab: BrowserTab, selector: Str, attribute: Str) -> Text {
  tab.attribute(css(selector), attribute) else panic("the attribute is missing")
}

pub fn numbers_in(text: Str) -> List<F64> {
  var spaced = ""
  for c in text.chars {
    if c == '-' { spaced.push(' ') }
    spaced.push_char(if c is '0'..='9' | '.' | '-' { c } else { ' ' })
  }

  spaced.words().list().map(word => word.to_float() else panic("that isn't a number"))
}

// The millimetres of thread in a path of straight stitches.
pub fn length_of(path: Str) -> F64 {
  var units = 0.0
  for ends in numbers_in(path).chunks(4) { units += (ends[2] - ends[0]).hypot(ends[3] - ends[1]) }

  units * 3.0
}

pub fn thread_in(tab: BrowserTab, selector: Str) -> F64 {
  length_of(attribute_of(tab, selector, "d"))
}

pub fn thread_in_words(tab: BrowserTab) -> F64 {
  var total = 0.0
  for i in 0..tab.count(css(".word .strand")) {
    total += thread_in(tab, ".word:nth-child({i + 1}) .strand")
  }

  total
}

// As much again is behind him as shows in front.
pub fn thread_in_trousers(tab: BrowserTab) -> F64 {
  var total = 0.0
  for i in 0..tab.count(css(".course")) {
    total += 2.0 * thread_in(tab, ".course:nth-child({i + 1}) .loops")
  }

  total
}

// Whether the loops and the stitches agree as README.md promises, once `used` millimetres are gone.
pub fn is_within_bound(lost: F64, laid: F64, used: Int) -> Bool {
  (lost - laid).abs() <= F64(used) / 100.0 + 6.0
}

// A stitch's cost is rounded to a millimetre, which takes most of the bound.
pub fn stitches_match(measured: F64, laid: Int) -> Bool {
  (measured - F64(laid)).abs() <= 0.008 * F64(laid) + 5.5
}

// Loops are only off by the rounding of their coordinates. Whole rows get just the rate, since any
// number of them add up, and the one that's unravelling gets half a millimetre more.
pub const loops_rate = 0.002

pub fn loops_match(measured: F64, length: Int) -> Bool {
  (measured - F64(length)).abs() <= loops_rate * F64(length) + 0.5
}

// The points of a path whose commands all take an x and a y, or the one point of a translation.
pub fn points(tab: BrowserTab, selector: Str, attribute: Str) -> List<Point> {
  numbers(tab, selector, attribute).chunks(2).map(pair => point(pair[0], pair[1]))
}

pub fn position_of(tab: BrowserTab, selector: Str) -> Point {
  points(tab, selector, "transform")[0]
}

pub fn end_of(tab: BrowserTab, selector: Str) -> Point {
  points(tab, selector, "d").last() else panic("the path is empty")
}

// The millimetres of loose thread, along its kinks.
pub fn loose_length(tab: BrowserTab) -> F64 {
  bends = points(tab, ".loose .strand", "d")
  3.0 * List.filled_by(bends.size - 1, i => bends[i].distance_to(bends[i + 1])).sum()
}

// The snipped end is 113.4 mm long, or else all that he has to spare, and never more.
pub fn check_dangling_end(tab: BrowserTab, spare: Int) {
  expect min(F64(spare), 113.4) - 0.1 < loose_length(tab) <= min(F64(spare), 113.5)
}

const graph_styles: Str = embed "graph.css"

// The graph's marker and the round end of a stitch cover this much between them.
pub const widest_gap = 8.0

// A tab can't be asked what it painted, so this reads a line's dash and gap from the style sheet.
pub fn dashes_of(selector: Str) -> (F64, F64) {
  rule = graph_styles.lines().first_where(line => line.starts_with("{selector} \{"))
    else panic("there's no such rule")
  pattern = numbers_in(rule.cut_text("stroke-dasharray:").1 else panic("it isn't dashed"))
  (pattern[0], pattern[1])
}
