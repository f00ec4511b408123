// Reads a picture file.
import ./arcs { Extent }
import ./bent { Sketch }
import ./color
import ./font { NoGlyph }
import ./lettering
import ./picture { Picture }
import ./rig { Micrometers, Rig }
import ./rings { Ring }
import ./rows { Side }
import ./shapes { Point }
import ./source { Line, Mistake, show_thousandths }

const max_millimeters = rig.max_micrometers / 1000

pub data Drawing { picture: Picture, words: List<Placement> }

// Where a line of bent words went: the rings that its capitals run between, and the angle it takes.
pub data Placement { line: Int, inner: Micrometers, outer: Micrometers, extent: Extent }

// Bent words are fitted to the rig's rings and slots.
pub fn parse(text: Str, hardware: Rig, lamp_rings: [Ring]) -> Drawing {
  proved require lamp_rings.size > 0 and rig.are_rising(rings.radii_of(lamp_rings))

  var picture = Picture.new(), words = List<Placement>(), ink = color.white
  source.each_line(text, (edit line) => {
    keyword = line.word("a shape")
    if keyword == "color" {
      ink = line.parsed("six hex digits with no #, such as ff8800", color.from_hex)
    } else if Side.from_name(keyword) is some(side) {
      (sketch, placement) = read_bent_words(side, edit line, hardware, lamp_rings)
      picture.add_bent(sketch, ink)
      words.push(placement)
    } else {
      for shape in take read_shapes(keyword, edit line) { picture.add(shape, ink) }
    }
  })

  Drawing { picture, words }
}

fn read_shapes(keyword: Str, edit line: Line) -> List<shapes.Shape> {
  match keyword {
    "circle" => {
      center = read_point(edit line)
      [shapes.circle(center, read_size(edit line, "a radius"))]
    }
    "polygon" => [shapes.polygon(read_points(edit line, 3))]
    "line" => {
      width = read_size(edit line, "a pen width")
      shapes.stroke(read_points(edit line, 2), width)
    }
    "text" => {
      width = read_size(edit line, "a pen width")
      center = read_point(edit line)
      height = read_size(edit line, "a height")
      text = line.word("some text")
      paths = font.paths(text, center, height, width) catch e { fail not_in_font(line, e) }
      paths.flat_map(path => shapes.stroke(path, width))
    }
    else => fail line.mistake("'{keyword}' isn't a shape or 'color'")
  }
}

fn not_in_font(line: Line, missing: NoGlyph) -> Mistake {
  line.mistake("the font only has printable ASCII, and not '{missing.character}'")
}

fn read_bent_words(
  side: Side,
  edit line: Line,
  hardware: Rig,
  lamp_rings: [Ring],
) -> (Sketch, Placement) {
  proved require lamp_rings.size > 0 and rig.are_rising(rings.radii_of(lamp_rings))

  width = read_size(edit line, "a pen width")
  center = rig.read_angle(edit line)
  room = line.thousandths("the room in degrees", 1, 360_000) * (arcs.degree / 1000)
  inner = line.thousandths("an inner radius in mm", 0, rig.max_micrometers)
  outer = line.thousandths("an outer radius in mm", 0, rig.max_micrometers)
  text = line.word("some text")

  font_rows = rows.between(lamp_rings, hardware.lamp_width, side, inner, outer) catch e {
    fail line.mistake(advice_on_rows(e, lamp_rings.size))
  }

  words = lettering.set(text, width, center, room, font_rows, hardware.slots) catch e {
    fail match e {
      NoGlyph(missing) => not_in_font(line, missing)
      lettering.Problem(problem) => line.mistake(advice_on_words(problem, side))
    }
  }

  placement = Placement {
    line: line.number,
    inner: font_rows.inner_radius(),
    outer: font_rows.outer_radius(),
    extent: words.spacing.extent,
  }

  (words.sketch, placement)
}

fn advice_on_rows(problem: rows.Problem, rings_in_rig: Int) -> Text {
  need = "capitals need {rows.fewest_rings} rings"
  match problem {
    :reversed => "the inner radius is beyond the outer one: swap them"
    :too_few_rings(_, _, _) if rings_in_rig < rows.fewest_rings =>
      "{need}, and the rig has only {rings_in_rig}: add lamps at other radii"
    :too_few_rings(count, inner, outer) => {
      found = "{count} from {show_thousandths(inner)} to {show_thousandths(outer)} mm"
      "{need}, and have only {found}: move the inner and outer radii further apart"
    }
    :too_close(inner, outer) => {
      pair = "the rings at {show_thousandths(inner)} and {show_thousandths(outer)} mm"
      why = "too close for two rows, which need a quarter of lamp-width between them"
      change = "move the inner and outer radii further apart, or space the lamps further apart"
      "{pair} are {why}: {change}"
    }
  }
}

fn advice_on_words(problem: lettering.Problem, side: Side) -> Text {
  crowded = "columns would be less than a slot apart"
  match problem {
    :no_words => "there are no words: put some between the quotes, or remove the line"
    :no_ring_for_tail(character) => {
      change = match side {
        :over => "move the inner radius outward"
        :under => "move the outer radius inward"
      }

      "there's no ring for the tail of '{character}': {change}, or use another character"
    }
    :too_short => "{crowded}: make the capitals taller, or give the rig more slots"
    :too_long => "{crowded} to fit the room: use more room, fewer characters or a thinner pen"
  }
}

// Reads the rest of the line.
fn read_points(edit line: Line, at_least: Int) -> List<Point> {
  var points = List<Point>()
  while points.size < at_least or not line.is_at_end() { points.push(read_point(edit line)) }
  points
}

fn read_point(edit line: Line) -> Point {
  x = line.parsed("x, from -{max_millimeters} to {max_millimeters} mm", parse_length)
  y = line.parsed("y, from -{max_millimeters} to {max_millimeters} mm", parse_length)
  Point { x, y }
}

fn read_size(edit line: Line, what: Str) -> F64 {
  line.parsed("{what}, above 0 and up to {max_millimeters} mm", word => {
    length = try parse_length(word)
    if length > 0.0 { length } else { none }
  })
}

fn parse_length(word: Str) -> F64? {
  length = try word.to_float()
  if length.abs() <= F64(max_millimeters) { length } else { none }
}
