// Reads a picture file.
import ./color
import ./font
import ./picture { Picture }
import ./rig
import ./shapes { Point }
import ./source { Line }

const max_millimeters = rig.max_micrometers / 1000

pub fn parse(text: Str) -> Picture {
  var picture = Picture.new(), ink = color.white
  source.each_line(text, (edit line) => {
    keyword = line.word("a shape")
    if keyword == "color" {
      ink = line.parsed("six hex digits with no #, such as ff8800", color.from_hex)
    } else {
      for shape in take read_shapes(keyword, edit line) { picture.add(shape, ink) }
    }
  })

  picture
}

fn read_shapes(keyword: Str, edit line: Line) -> List<shapes.Shape> {
  match keyword {
    "circle" => {
      center = read_point(edit line)
      [shapes.circle(center, read_size(edit line, "a radius"))]
    }
    "polygon" => [shapes.polygon(read_points(edit line, 3))]
    "line" => {
      width = read_size(edit line, "a pen width")
      shapes.stroke(read_points(edit line, 2), width)
    }
    "text" => {
      width = read_size(edit line, "a pen width")
      center = read_point(edit line)
      height = read_size(edit line, "a height")
      text = line.word("some text")
      paths = font.paths(text, center, height, width) catch e {
        fail line.mistake("the font only has printable ASCII, and not '{e.character}'")
      }

      paths.flat_map(path => shapes.stroke(path, width))
    }
    else => fail line.mistake("'{keyword}' isn't a shape or 'color'")
  }
}

// Reads the rest of the line.
fn read_points(edit line: Line, at_least: Int) -> List<Point> {
  var points = List<Point>()
  while points.size < at_least or not line.is_at_end() { points.push(read_point(edit line)) }
  points
}

fn read_point(edit line: Line) -> Point {
  x = line.parsed("x, from -{max_millimeters} to {max_millimeters} mm", parse_length)
  y = line.parsed("y, from -{max_millimeters} to {max_millimeters} mm", parse_length)
  Point { x, y }
}

fn read_size(edit line: Line, what: Str) -> F64 {
  line.parsed("{what}, above 0 and up to {max_millimeters} mm", word => {
    length = try parse_length(word)
    if length > 0.0 { length } else { none }
  })
}

fn parse_length(word: Str) -> F64? {
  length = try word.to_float()
  if length.abs() <= F64(max_millimeters) { length } else { none }
}
