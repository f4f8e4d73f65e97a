// Points on the cloth. Everything on it is drawn to one scale, with y pointing down.

pub const mm_per_unit = 3.0

pub data Point { x: F64 = 0.0, y: F64 = 0.0 }
pub Point is vector

pub fn point(x: F64, y: F64) -> Point { Point { x, y } }

pub fn to_units(mm: Int) -> F64 { F64(mm) / mm_per_unit }

pub fn Point.distance_to(self, other: Point) -> F64 { (other.x - @x).hypot(other.y - @y) }

pub fn Point.toward(self, other: Point, fraction: F64) -> Point { self + (other - self) * fraction }

// The point as an SVG path or transform takes it.
pub fn Point.svg(self) -> Text { "{@x.to_fixed(2)},{@y.to_fixed(2)}" }

// A straight stitch, as a part of an SVG path.
pub fn segment(from: Point, to: Point) -> Text { "M{from.svg()}L{to.svg()}" }
