// A joined-up hand, charted for backstitch.
import ./geometry { Point, point }

// Each stroke lists the holes that the needle goes through, in order.
pub data Glyph { width: F64, strokes: List<List<Point>> }

pub fn has(letter: Char) -> Bool { chart(letter) is not none or accented(letter) is not none }

pub fn glyph(letter: Char) -> Glyph {
  (base, accent) = accented(letter) else return plain_glyph(letter)
  Glyph { width, strokes } = plain_glyph(base)

  // An accent takes the place of an i's dot.
  body = if base == 'i' { strokes[..1] } else { strokes[..] }
  middle = point(middle_of(base), 0.0)
  marks = read_strokes(accent.strokes).map(stroke => stroke.map(hole => hole + middle))
  Glyph { width, strokes: body + marks }
}

fn plain_glyph(letter: Char) -> Glyph {
  (width, strokes) = chart(letter) else panic("that letter hasn't been charted")
  Glyph { width, strokes: read_strokes(strokes) }
}

fn read_strokes(strokes: Str) -> List<List<Point>> { strokes.split('/').list().map(read_stroke) }

fn read_stroke(stroke: Str) -> List<Point> { stroke.words().list().map(read_hole) }

fn read_hole(hole: Str) -> Point {
  [some(x), some(y)] = hole.split(',').list().map(number => number.to_float()) else {
    panic("a hole in the chart isn't two numbers")
  }

  point(x, -y)
}

// A letter's width, and then its strokes with a slash between them. Here y points up from the
// baseline, and a small letter is 10 high. Small letters join their neighbours at a height of 4.
table chart(letter: Char) -> (F64, Str)? {
  'a'  => (11.5, "7,9 4.5,10 1.5,8.5 0,5 0.5,1.5 2.5,0 5,1 7,4 / 7,10 7,2 8,0 10,1 11.5,4")
  'b'  => (13.0, "0,4 2,7 / 2,19 2,1 4.5,0 7.5,1.5 9,5 8.5,8.5 6.5,10 4,9 2,6 / 7.5,1.5 11,2 13,4")
  'c'  => (9.5, "6.5,8.5 4.5,10 1.5,8.5 0,5 1,1.5 3.5,0 7,1 9.5,4")
  'd'  => (11.5, "7,9 4.5,10 1.5,8.5 0,5 0.5,1.5 2.5,0 5,1 7,4 / 7,19 7,2 8,0 10,1 11.5,4")
  'e'  => (10.0, "0,4 4,5 6.5,7.5 5,10 2,9 0.5,5.5 1.5,1.5 4,0 7.5,1 10,4")
  'f'  => (8.5, "0,4 2,7 / 7.5,17.5 5.5,19 3,18 2,14.5 2,-7 / -1,10 7,10")
  'g'  => (11.5, "7,9 4.5,10 1.5,8.5 0,5 1,1 4,0.5 7,4 / 7,10 7,-5 5,-8 2,-7.5 2.5,-4 8,0 11.5,4")
  'h'  => (13.0, "0,4 4,11 5.5,17 4,19 2,16.5 2,0 / 2,5 4.5,9 7,10 8.5,8 8.5,2 9.5,0 11.5,1 13,4")
  'i'  => (6.5, "0,4 2,10 2,2 3,0 5,1 6.5,4 / 1.7,14 2.3,14.6")
  'j'  => (7.0, "0,4 2.5,10 2.5,-5 0.5,-8 -2,-7.5 -1.5,-4 3.5,0 7,4 / 2.2,14 2.8,14.6")
  'k'  => (12.5, "0,4 4,11 5.5,17 4,19 2,16.5 2,0 / 8.5,10 3,5.5 7,0.5 9,0 11,1.5 12.5,4")
  'l'  => (7.5, "0,4 4,11 5.5,17 4,19 2,16.5 2,2.5 3.5,0 6,1 7.5,4")
  'm'  => (18.0, "0,4 2,10 2,0 / 2,6 5.5,10 7.5,8 7.5,0 / 7.5,6 11.5,10 13.5,8 13.5,2 15,0 18,4")
  'n'  => (13.0, "0,4 2,10 2,0 / 2,5 4.5,9 7,10 8.5,8 8.5,2 9.5,0 11.5,1 13,4")
  'o'  => (10.5, "4,10 1,8.5 0,5 1,1.5 3.5,0 6.5,1.5 7.5,5 6.5,8.5 4,10 / 7.5,6.5 10.5,5")
  'p'  => (13.0, "0,4 2,10 2,-8 / 2,6 4,9 6.5,10 8.5,8.5 9,5 7.5,1.5 4.5,0 2,1.5 / 7.5,1.5 11,2 13,4")
  'q'  => (11.5, "7,9 4.5,10 1.5,8.5 0,5 0.5,1.5 2.5,0 5,1 7,4 / 7,10 7,-8 10.5,-5")
  'r'  => (9.0, "0,4 2,10 2,0 / 2,5 4,9 6.5,10 8.5,8.5")
  's'  => (10.5, "7,9 4.5,10 2,9 2,6.5 6.5,3.5 6.5,1 3.5,0 0.5,1.5 / 6.5,1 10.5,4")
  't'  => (8.0, "0,4 2,8 / 2,16 2,2 3.5,0 6,1 8,4 / -1,10.5 6.5,10.5")
  'u'  => (13.0, "0,4 2,10 2,2 3.5,0 6,1 8.5,5 / 8.5,10 8.5,2 9.5,0 11.5,1 13,4")
  'v'  => (11.0, "0,4 1.5,10 4.5,0 7.5,5.5 8.5,10 11,7")
  'w'  => (15.5, "0,4 2,10 2,2 4,0 6,2 7.5,8 8,2 10,0 12.5,3 13,10 15.5,7")
  'x'  => (12.0, "0,4 2,10 7.5,1 9.5,0.5 12,4 / 8.5,10 1.5,0")
  'y'  => (13.0, "0,4 2,10 2,2 3.5,0 6,1 8.5,5 / 8.5,10 8.5,-5 6.5,-8 3.5,-7.5 4,-4 9.5,0 13,4")
  'z'  => (11.5, "1.5,10 8,10 1,0 8,0 11.5,4")
  'A'  => (16.0, "-1,1 1,0 3,2 10,18 13,0 / 2,6 14,7")
  'B'  => (15.0, "3,18 3,0 / 0,16 7,18 11,16 10.5,12 6,10 11,8.5 12.5,4.5 10,1 6,0 3,1")
  'C'  => (14.0, "11,13 12,16 9,18 4.5,16.5 1.5,12 1,6 3,1.5 7,0 11,1.5 13,4")
  'D'  => (16.0, "3,18 3,0 / 0,16 6,18 11,16.5 14,12 14,6.5 11.5,2 7,0 3,1")
  'F'  => (12.5, "0,15.5 3,18 14,18 / 6,18 6,3 4,0 1,1 / 3,10 11,10")
  'G'  => (15.5, "12,16 9,18 4.5,16.5 1.5,12 1,6 3,1.5 7,0 11,2 12,8 / 7.5,8 14,8")
  'E'  => (13.0, "11,16 8,18 4,17 2.5,13.5 4.5,10.5 7.5,10 3,8.5 1,5 2.5,1 6.5,0 10,1 12.5,4")
  'H'  => (16.5, "0,16 3,18 3,0 / 13,18 13,0 / 3,9 13,10")
  'I'  => (10.0, "1,17.5 9,18 / 5,18 5,0 / 1,0 9,0.5")
  'J'  => (12.0, "4,17.5 12,18 / 8.5,18 8.5,4 7,1 4,0 1.5,1.5 0.5,4.5")
  'K'  => (15.0, "0,16 3,18 3,0 / 12.5,18 3,8 / 6,11 11,1 12.5,0 14.5,1.5")
  'L'  => (13.0, "0,16 3,18 3,3 1.5,0 9.5,0 12,2")
  'M'  => (21.0, "-1,1 1,0 2.5,2 4.5,18 10,3 16,18 17,2 18,0 20,1.5 21,4")
  'N'  => (16.5, "-1,1 1,0 3,2 3,18 13,0 13,16 15.5,18")
  'O'  => (16.0, "8,18 3.5,16 1,11 1,6 3,1.5 7,0 11.5,2 14,7 14,12 12,16.5 8,18")
  'P'  => (13.0, "3,18 3,0 / 0,16 7,18 11,16.5 12,13 10,9.5 6,8.5 3,9")
  'Q'  => (16.5, "8,18 3.5,16 1,11 1,6 3,1.5 7,0 11.5,2 14,7 14,12 12,16.5 8,18 / 8,5 12,-1 15.5,-2")
  'R'  => (15.0, "3,18 3,0 / 0,16 7,18 11,16.5 12,13 10,9.5 6,8.5 3,9 / 7,8.5 11,1 12.5,0 14.5,1.5")
  'S'  => (13.5, "11,16 8,18 4,17 2.5,14 4,11 9.5,7.5 11,4.5 9,1 5,0 1,2")
  'T'  => (12.0, "-1,15.5 2,18 14,18 / 7,18 7,3 5,0 2,1")
  'U'  => (17.0, "-0.5,16 2.5,18 2.5,4 4,1 6.5,0 10,1.5 12.5,5 / 12.5,18 12.5,2 14,0 17,3")
  'V'  => (14.0, "-1,16.5 1.5,18 6.5,0 13.5,18")
  'W'  => (20.0, "-1,16.5 1.5,18 4.5,0 10,14 14.5,0 19,18")
  'X'  => (15.0, "-0.5,16.5 2,18 11.5,1 14,0 / 12.5,18 1,0")
  'Y'  => (12.5, "-1,16.5 1,18 6.5,8 / 13,18 6.5,8 6.5,0")
  'Z'  => (14.5, "1,15.5 3,18 12.5,18 1,0 11,0 13.5,2")
  '0'  => (12.0, "6,17 3,15.5 1.5,11 1.5,6 3,1.5 6,0 9,1.5 10.5,6 10.5,11 9,15.5 6,17")
  '1'  => (9.0, "1,13 5.5,17 5.5,0")
  '2'  => (12.0, "1.5,13.5 3.5,16.5 7,17 9.5,14.5 9,10.5 1.5,0 10.5,0")
  '3'  => (12.0, "2,15.5 5.5,17 9,15.5 9,12 5,9.5 9,8 10,4.5 8.5,1 5,0 1.5,2")
  '4'  => (12.5, "8.5,0 8.5,17 1,5 11.5,5")
  '5'  => (12.0, "10,17 3,17 2.5,9.5 6,10.5 9,9 10,5 8.5,1.5 5,0 1.5,2")
  '6'  => (12.0, "9,16.5 6,17 3,14 1.5,8.5 2,2.5 5.5,0 9,1.5 10,5.5 8.5,9 5,10 1.5,7")
  '7'  => (11.5, "1,17 10.5,17 4,0")
  '8'  => (12.0, "6,17 2.5,15 3,11.5 9,7.5 10.5,4 9,1 6,0 3,1 1.5,4 3,7.5 9,11.5 9.5,15 6,17")
  '9'  => (12.0, "10,10 6.5,7 3,8 1.5,11.5 2.5,15.5 6,17 9.5,14.5 10,8.5 8.5,3 5.5,0 2.5,0.5")
  '.'  => (4.5, "2.2,0 3,0.8")
  ','  => (4.5, "2.8,1 1.8,-3")
  '?'  => (11.0, "2,15.5 5,18 8.5,17 9,13.5 5,9 5,5.5 / 4.6,0 5.4,0.8")
  '!'  => (6.0, "3,18 3,5.5 / 2.6,0 3.4,0.8")
  '\'' => (4.0, "2.4,18.5 1.4,14")
  '-'  => (9.0, "2,6.5 7,6.5")
  else => none
}

// Each is charted from the middle of its letter.
table Accent | strokes: Str {
  acute      | "-1,13 2,17"
  grave      | "-2.5,17 1.5,13"
  circumflex | "-2.8,13 0,16.8 2.8,13"
  diaeresis  | "-2.3,13.6 -1.7,14.6 / 1.7,13.6 2.3,14.6"
  tilde      | "-3.5,13.5 -1.5,15.5 1.5,13.5 3.5,15.5"
  cedilla    | "0,0 -0.5,-2 2,-3.5 1,-5.5 -1.5,-5.5"
}

table accented(letter: Char) -> (Char, Accent)? {
  'á'  => ('a', :acute)
  'à'  => ('a', :grave)
  'â'  => ('a', :circumflex)
  'ä'  => ('a', :diaeresis)
  'ç'  => ('c', :cedilla)
  'é'  => ('e', :acute)
  'è'  => ('e', :grave)
  'ê'  => ('e', :circumflex)
  'ë'  => ('e', :diaeresis)
  'í'  => ('i', :acute)
  'ì'  => ('i', :grave)
  'î'  => ('i', :circumflex)
  'ï'  => ('i', :diaeresis)
  'ñ'  => ('n', :tilde)
  'ó'  => ('o', :acute)
  'ò'  => ('o', :grave)
  'ô'  => ('o', :circumflex)
  'ö'  => ('o', :diaeresis)
  'ú'  => ('u', :acute)
  'ù'  => ('u', :grave)
  'û'  => ('u', :circumflex)
  'ü'  => ('u', :diaeresis)
  else => none
}

table middle_of(base: Char) -> F64 {
  'i'        => 2.0
  'n' or 'u' => 5.3
  else       => 4.0
}
