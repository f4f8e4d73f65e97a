// Plots the hem's height against the speech. The plot is as tall as the trousers and level with
// them, so a point on it is exactly as high as the hem that it stands for.
import ./bearing { hem_height }
import ./evening { Evening, hem_after }
import ./geometry { Point, point, segment, to_units }
import ./layout { ankles }
import ./speech { Order, Topic, Word }
import ./thread { Length }

pub const left = 44.0
pub const right = 326.0

pub fn y_of(height: Int) -> F64 { ankles.y - to_units(height) }

pub fn x_of(evening: Evening, said: Length) -> F64 {
  left + (right - left) * F64(said) / F64(evening.need())
}

pub fn said_at(evening: Evening, x: F64) -> Length {
  ((x - left) / (right - left) * F64(evening.need())).to_int_clamped(low: 0, high: evening.need())
}

pub fn point_at(evening: Evening, said: Length) -> Point {
  point(x_of(evening, said), y_of(hem_height(hem_after(evening.rows, said), evening.rows.size)))
}

pub fn end_of(evening: Evening) -> Point { point_at(evening, evening.length()) }

// The hem's rise as far as `said`, with a straight line for each row.
pub fn curve(evening: Evening, said: Length) -> Text {
  var path = "", drawn = 0
  for lost in evening.scene_at(said).lost {
    if lost == 0 { break }
    path.add(segment(point_at(evening, drawn), point_at(evening, drawn + lost)))
    drawn += lost
  }

  path
}

// The stretch of thread that one paragraph takes.
pub data Band { key topic: Topic, from: Length, to: Length }

pub fn bands(words: [Word], order: Order) -> List<Band> {
  // Each paragraph that takes thread has a band of just its length, and they lie end to end.
  claim result.map(band => band.topic) == order.topics.filter(topic => thread_for(words, topic) > 0)
  claim every band in result { band.to - band.from == thread_for(words, band.topic) }
  claim every i in 0..result.size {
    result[i].from == if i == 0 { 0 } else { result[i - 1].to }
  }

  var found = List<Band>(), from = 0
  for topic in order.topics {
    length = words.filter(word => word.topic == topic).sum(word => word.lettering.length())
    if length > 0 { found.push(Band { topic, from, to: from + length }) }
    from += length
  }

  found
}

spec fn thread_for(words: [Word], topic: Topic) -> Int {
  words.filter(word => word.topic == topic).sum(word => word.lettering.length())
}
