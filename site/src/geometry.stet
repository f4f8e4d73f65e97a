// Points on the cloth. Everything on it is drawn to one scale, with y pointing down.

pub const mm_per_unit = 3.0

pub data Point { x: F64 = 0.0, y: F64 = 0.0 }
pub Point is vector

pub fn point(x: F64, y: F64) -> Point { Point { x, y } }

pub fn to_units(mm: Int) -> F64 { F64(mm) / mm_per_unit }

pub fn Point.distance_to(self, other: Point) -> F64 { (other.x - @x).hypot(other.y - @y) }

pub fn Point.toward(self, other: Point, fraction: F64) -> Point { self + (other - self) * fraction }

// The point as an SVG path or transform takes it.
pub fn Point.svg(self) -> Text { "{@x.to_fixed(2)},{@y.to_fixed(2)}" }

// An SVG path through some points.
pub fn line_through(points: [Point]) -> Text { "M{points.map(it => it.svg()).join("L")}" }

// The start of a line, which measures no more than `length` once it's written as a path.
pub fn cut_to(points: [Point], length: F64) -> List<Point> {
  // Rounding changes the length of each step, so the points are measured as they'll be written.
  written = points.map(it => point((it.x * 100.0).round(), (it.y * 100.0).round()) * 0.01)

  // The new end has still to be rounded, which moves it by less than a hundredth.
  var left = max(length - 0.01, 0.0)
  for i in 1..written.size {
    step = written[i - 1].distance_to(written[i])
    if step > left {
      return written[..i] + [written[i - 1].toward(written[i], left / step)]
    }

    left -= step
  }

  written
}

// A straight stitch, as a part of an SVG path.
pub fn segment(from: Point, to: Point) -> Text { "M{from.svg()}L{to.svg()}" }
