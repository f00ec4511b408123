import ./arcs { degree }
import ./helpers { rig_with }

const nine_lamps = "strip 0 70 7 9"

fn read(text: Str, lamps: Str = nine_lamps, width: Str = "5") -> Drawing {
  hardware = rig_with("{lamps}\nslots 360\nlamp-width {width}")
  parse(text, hardware, rings.of(hardware))
}

// Each run on a ring: its start and length to the nearest degree, and its red light.
fn runs_of(text: Str, radius: rig.Micrometers) -> List<(Int, Int, Int)> {
  read(text).picture.runs(radius).map(run => {
    (
      (run.arc.start + degree / 2) / degree,
      (run.arc.length + degree / 2) / degree,
      Int(run.color.red),
    )
  })
}

test runs_of {
  "", 10_000                                       => []
  `text 10 15 0 60 "|"`, 20_000                    => [(30, 120, 32_768)]
  "circle 10 0 10", 10_000                         => [(30, 120, 32_768)]
  "color 800000\npolygon 0 0 -20 0 0 -2e1", 10_000 => [(180, 90, 7073)]
  "line 10 0 0 20 0", 10_000                       => [(60, 60, 32_768)]
}

test "black paints over what came before" {
  expect runs_of("circle 0 0 20\ncolor 000000\ncircle 10 0 10", 10_000)
    == [(0, 30, 32_768), (30, 120, 0), (150, 210, 32_768)]
}

fn complaint(text: Str, lamps: Str = nine_lamps, width: Str = "5") -> Text {
  _ = read(text, lamps, width) catch e { return "{e.line else 0}: {e.message}" }
  "accepted"
}

test "mistakes" {
  expect complaint("\nsquare 1") == "2: 'square' isn't a shape or 'color'"
  expect complaint("circle 0 0 1 1") == "1: didn't expect '1'"
  expect complaint("circle 0 0 0")
    == "1: expected a radius, above 0 and up to 100000 mm, but found '0'"
  expect complaint("circle nan 0 1") == "1: expected x, from -100000 to 100000 mm, but found 'nan'"
  expect complaint("circle 0 -1e6 1")
    == "1: expected y, from -100000 to 100000 mm, but found '-1e6'"
  expect complaint("polygon 0 0 1 1")
    == "1: expected x, from -100000 to 100000 mm, but the line ended"
  expect complaint("line 1 0 0 1 1 2")
    == "1: expected y, from -100000 to 100000 mm, but the line ended"
  expect complaint("text 1 0 0 9 two words") == "1: didn't expect 'words'"
  expect complaint("text 1 0 0 9 €5") == "1: the font only has printable ASCII, and not '€'"
  expect complaint("color #ff0000")
    == "1: expected six hex digits with no #, such as ff8800, but the line ended"
}

test "bent words take their color and their quoting as text does, and are painted in order" {
  text = `circle 0 0 200` + "\ncolor 800000\n" + `under 4 -270 360 84 126 "\""`
  expect runs_of(text, 84_000)
    == [(0, 85, 32_768), (85, 2, 7073), (87, 5, 32_768), (93, 2, 7073), (95, 265, 32_768)]
  expect runs_of("{text}\ncolor 000000\ncircle 0 0 90", 84_000) == [(0, 360, 0)]
}

test "each line of bent words is listed with the rings that it moved to" {
  expect read("over 4 0 20 0 115 L\ncircle 0 0 1\n\nunder 4 0 9.5 80.5 100000 L").words == [
    Placement { line: 1, inner: 70_000, outer: 112_000, extent: 20 * degree },
    Placement { line: 4, inner: 84_000, outer: 126_000, extent: 9_500_000 },
  ]
}

test "mistakes in bent words say what to change" {
  expect complaint("over 4 0 360 126 84 L")
    == "1: the inner radius is beyond the outer one: swap them"
  expect complaint("over 4 0 360 87.5 126 L")
    == "1: capitals need 7 rings, and have only 6 from 91 to 126 mm: move the inner and outer radii further apart"
  expect complaint("over 4 0 360 0 999 L", "strip 0 70 7 6")
    == "1: capitals need 7 rings, and the rig has only 6: add lamps at other radii"
  expect complaint("over 4 0 360 70 126 A,")
    == "1: there's no ring for the tail of ',': move the inner radius outward, or use another character"
  expect complaint("under 4 0 360 77 119 Qy")
    == "1: there's no ring for the tail of 'y': move the outer radius inward, or use another character"
  expect complaint("over 1 0 360 500 506 L", "strip 0 500 1 7", width: "4")
    == "1: columns would be less than a slot apart: make the capitals taller, or give the rig more slots"
  expect complaint("over 4 0 8 84 126 L")
    == "1: columns would be less than a slot apart to fit the room: use more room, fewer characters or a thinner pen"
  expect complaint(`under 4 0 360 84 126 ""`)
    == "1: there are no words: put some between the quotes, or remove the line"
  expect complaint("over 4 0 360 84 126 €5") == "1: the font only has printable ASCII, and not '€'"
  expect complaint("over 4 0 360 84 126 two words") == "1: didn't expect 'words'"
  expect complaint("over 4 0 360 84 126") == "1: expected some text, but the line ended"
}

test "rows that are too close are a mistake, whatever the words are" {
  words = each("L", "_", `" "`, `""`, "€")
  expect complaint("{each(Side.all).name} 4 0 360 70 106 {words}", "strip 0 70 7 6\narm 90 92.249")
    .starts_with("1: the rings at 91 and 92.249 mm are too close for two rows")
}

test "the numbers of bent words have their ranges" {
  expect complaint("over 5e-324 {each(-360, 360)} 360 0 100000 L") == "accepted"
  (numbers, what, found) = each(
    ("0 0 360 84 126", "a pen width, above 0 and up to 100000 mm", "0"),
    ("4 -360.001 360 84 126", "an angle in degrees, from -360 to 360", "-360.001"),
    ("4 0.0001 360 84 126", "an angle in degrees, from -360 to 360", "0.0001"),
    ("4 0 0 84 126", "the room in degrees, from 0.001 to 360", "0"),
    ("4 0 360.001 84 126", "the room in degrees, from 0.001 to 360", "360.001"),
    ("4 0 360 -1 126", "an inner radius in mm, from 0 to 100000", "-1"),
    ("4 0 360 84 100000.001", "an outer radius in mm, from 0 to 100000", "100000.001"),
  )

  message = complaint("over {numbers} L")
  expect message.starts_with("1: expected {what}") and message.ends_with(", but found '{found}'")
}

test "the largest and smallest numbers don't overflow" {
  size = each("5e-324", "1e-300", "0.0001", "100000")
  place = each("0", "5e-324", "-1e-160", "0.0001", "-100000")
  picture = read("""
    circle {place} 0 {size}
    line {size} {place} {size} 0 {place}
    polygon 0 0 {size} {place} {place} {size}
    """).picture
  expect picture.runs(each(0, 1, 100_000_000)).sum(run => run.arc.length) <= arcs.full_turn
}

test "nor do those of bent words" {
  pen = each("5e-324", "1e-300", "0.0001", "100000")
  (lamps, ring) = each(
    ("strip 0 0 0.001 7", 0),
    ("strip 0 0 0.001 6\narm 0 100000", 5),
    ("strip 0 100000 -0.001 6\narm 0 0", 100_000_000),
  )

  drawn = read("{each(Side.all).name} {pen} -360 360 0 100000 Z", lamps, width: "0.004") catch e {
    expect pen == "100000" and lamps == "strip 0 0 0.001 7" and e.message.contains("thinner pen")
    return
  }

  expect not drawn.picture.runs(ring).is_empty()
}

type Coordinate = Int where -12 <= it <= 12
type Ink = ff0000 | ffffff | c00000  // With so few, neighbors often have the same color.
type Circles = List<(Coordinate, Coordinate, Ink)> where it.size <= 12

test "each point of a ring has the color of the last shape that covers it" (circles: Circles) {
  text = circles.map(((x, y, ink)) => "color {ink.name}\ncircle {x} {y} 9.5").join("\n")
  runs = read(text).picture.runs(10_000)
  for step in 0..120 {
    angle = step * 3 * degree + 1000
    radians = (F64(angle) / F64(degree)).to_radians()
    top = circles.last_where(((x, y, _)) => {
      (10.0 * radians.sin() - F64(x)).hypot(10.0 * radians.cos() - F64(y)) < 9.5
    })

    here = runs.filter(run => run.arc.start <= angle < run.arc.start + run.arc.length)
    expect here.map(run => some(run.color))
      == if top is some((_, _, ink)) { [color.from_hex(ink.name)] } else { [] }
  }
}
