// Turns text into stitches. A word costs just the thread that its stitches measure.
import ./alphabet
import ./geometry { Point, mm_per_unit, point, segment }
import ./thread { Length, share_out }

const slant = 0.2
const stretch = 1.2
const longest_stitch = 5.5
pub const space_width = 8.0

pub data Stitch { from: Point, to: Point, length: Length }

// The stitches of some text, which starts on its baseline at the origin.
pub data Lettering { stitches: List<Stitch> = [], width: F64 = 0.0 }

pub fn Lettering.new(text: Str) -> Lettering {
  var lettering = Lettering {}
  for letter in text.chars {
    if letter == ' ' { lettering.width += space_width } else { lettering.add_letter(letter) }
  }

  lettering
}

fn Lettering.add_letter(edit self, letter: Char) {
  glyph = alphabet.glyph(letter)
  for stroke in glyph.strokes {
    holes = stroke.map(hole => point(@width + stretch * hole.x - slant * hole.y, hole.y))
    for i in 1..holes.size { @stitches.append(stitches_between(holes[i - 1], holes[i])) }
  }

  @width += stretch * glyph.width
}

// A long line is sewn as several equal stitches.
fn stitches_between(start: Point, end: Point) -> List<Stitch> {
  count = (start.distance_to(end) / longest_stitch).ceil()
  length = (start.distance_to(end) / count * mm_per_unit).round().to_int_clamped()
  List.filled_by(count.to_int_clamped(), i => Stitch {
    from: start.toward(end, F64(i) / count),
    to: start.toward(end, F64(i + 1) / count),
    length,
  })
}

pub fn Lettering.length(self) -> Length { @stitches.sum(stitch => stitch.length) }

// The stitches that `laid` millimetres make. The last of them may be only part of a stitch.
fn Lettering.sewn(self, laid: Length) -> List<Stitch> {
  // They use all that's laid, and no more. A test shows that no charted stitch is free.
  claim if @stitches.all(stitch => stitch.length > 0) {
    result.sum(stitch => stitch.length) == min(laid, @stitches.sum(stitch => stitch.length))
  }

  var sewn = List<Stitch>()
  for i, share in share_out(@stitches.map(stitch => stitch.length), laid) {
    if share == 0 { break }
    Stitch { from, to, length } = @stitches[i]
    sewn.push(Stitch { from, to: from.toward(to, F64(share) / F64(length)), length: share })
  }

  sewn
}

// An SVG path of the first `laid` millimetres.
pub fn Lettering.path_to(self, laid: Length) -> Text {
  @sewn(laid).map(stitch => segment(stitch.from, stitch.to)).join("")
}

pub fn Lettering.path(self) -> Text { @path_to(@length()) }

// Where the needle is once `laid` millimetres are in the cloth.
pub fn Lettering.point_at(self, laid: Length) -> Point {
  @sewn(laid).last()?.to else (@stitches.first()?.from else Point {})
}
