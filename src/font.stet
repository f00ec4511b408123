// A stroke font for the printable ASCII characters.
import ./shapes { Point }

pub data NoGlyph { character: Char }

// Glyphs are drawn on a grid. The baseline is row 0, the tops of small letters are at 4 and those
// of capitals at 6, and tails hang below.
pub const capital_height = 6
const tail_depth = 2

pub type Column = Int where 0 <= it <= 4
pub type Row = Int where -tail_depth <= it <= capital_height
pub data GridPoint { column: Column, row: Row }

// The pen is drawn through each path's points, and a path of one point is a dot.
pub type Glyph {
  pub readonly character: Char,
  pub readonly width: Column,
  pub readonly paths: List<List<GridPoint>>,
}
  claim every path in @paths {
    every point in path { point.column <= @width }
  }

// This many steps of the grid are left dark between glyphs, however wide the pen is.
const spacing = 1.0

pub fn Glyph.of(character: Char) -> Glyph {
  strokes = glyph(character) else fail NoGlyph { character }
  var width: Column = if character == ' ' { 2 } else { 0 }
  var drawn = List<List<GridPoint>>()
  for stroke in strokes.words() {
    var path = List<GridPoint>()
    for at in 0..stroke.size by 2 {
      point = GridPoint { column: stroke[at] - '0', row: Int(stroke[at + 1] - '0') - tail_depth }
      width = max(width, point.column)
      path.push(point)
    }

    drawn.push(path)
  }

  Glyph { character, width, paths: drawn }
}

// Returns the pen's paths for one line of text, with its capitals centered on a point.
pub fn paths(text: Str, center: Point, height: F64, pen_width: F64) -> List<List<Point>> {
  step = height / F64(capital_height)
  bottom = center.y - height / 2.0 - F64(tail_depth) * step
  gap = spacing * step + pen_width
  var drawn = List<List<Point>>(), left = 0.0
  for character in text.chars {
    letter = Glyph.of(character)
    for path in letter.paths {
      drawn.push(path.map(point => {
        Point { x: left + F64(point.column) * step, y: bottom + F64(point.row + tail_depth) * step }
      }))
    }

    left += F64(letter.width) * step + gap
  }

  for edit path in drawn {
    for edit point in path { point.x += center.x - (left - gap) / 2.0 }
  }

  drawn
}

// Each word is a path, and each pair of digits in it is a point: its column, and then its row
// counted from the lowest.
table glyph(character: Char) -> Str? {
  ' '  => ""
  '!'  => "0805 02"
  '"'  => "0807 2827"
  '#'  => "1713 3733 0646 0444"
  '$'  => "4717061535443303 2822"
  '%'  => "0248 0818170708 3343423233"
  '&'  => "420607182837360403122244"
  '\'' => "0807"
  '('  => "18060412"
  ')'  => "08161402"
  '*'  => "2723 0644 0446"
  '+'  => "2723 0545"
  ','  => "131201"
  '-'  => "0535"
  '.'  => "02"
  '/'  => "0248"
  '0'  => "120307183847433212 1436"
  '1'  => "071812 0222"
  '2'  => "0718384746030242"
  '3'  => "07183847463525 354443321203"
  '4'  => "32380444"
  '5'  => "480805354443321203"
  '6'  => "38180703123243443505"
  '7'  => "084812"
  '8'  => "15060718384746351504031232434435"
  '9'  => "12324347381807061545"
  ':'  => "06 03"
  ';'  => "16 131201"
  '<'  => "380532"
  '='  => "0646 0444"
  '>'  => "083502"
  '?'  => "071838474625 22"
  '@'  => "321203071838474424252646"
  'A'  => "0206284642 0444"
  'B'  => "02083847463505 3544433202"
  'C'  => "4738180703123243"
  'D'  => "02082846442202"
  'E'  => "48080242 0535"
  'F'  => "480802 0535"
  'G'  => "47381807031232434525"
  'H'  => "0208 4248 0545"
  'I'  => "0828 1812 0222"
  'J'  => "4843321203"
  'K'  => "0208 481542 0515"
  'L'  => "080242"
  'M'  => "0208254842"
  'N'  => "02084248"
  'O'  => "120307183847433212"
  'P'  => "02083847463505"
  'Q'  => "120307183847433212 2441"
  'R'  => "02083847463505 2542"
  'S'  => "473818070615354443321203"
  'T'  => "0848 2822"
  'U'  => "080312324348"
  'V'  => "082248"
  'W'  => "0812253248"
  'X'  => "0248 0842"
  'Y'  => "082548 2522"
  'Z'  => "08480242"
  '['  => "28080222"
  '\\' => "0842"
  ']'  => "08282202"
  '^'  => "062846"
  '_'  => "0141"
  '`'  => "0817"
  'a'  => "16364542 441403123243"
  'b'  => "08023243453606"
  'c'  => "461605031242"
  'd'  => "48421203051646"
  'e'  => "044445361605031232"
  'f'  => "38281712 0636"
  'g'  => "46413010 461605031242"
  'h'  => "0802 06364542"
  'i'  => "0602 08"
  'j'  => "26211000 28"
  'k'  => "0802 361432 0414"
  'l'  => "080312"
  'm'  => "0206364542 2622"
  'n'  => "0206364542"
  'o'  => "120305163645433212"
  'p'  => "00063645433202"
  'q'  => "40461605031242"
  'r'  => "0206 042636"
  's'  => "4616051434433202"
  't'  => "18132232 0636"
  'u'  => "0603124246"
  'v'  => "062246"
  'w'  => "0612243246"
  'x'  => "0246 0642"
  'y'  => "06031242 46413010"
  'z'  => "06460242"
  '{'  => "28171605141322"
  '|'  => "0801"
  '}'  => "08171625141302"
  '~'  => "05163445"
  else => none
}
