import ./arcs { degree }

// Each run on a ring: its start and length to the nearest degree, and its red light.
fn runs_of(text: Str, radius: rig.Micrometers) -> List<(Int, Int, Int)> {
  parse(text).runs(radius).map(run => {
    (
      (run.arc.start + degree / 2) / degree,
      (run.arc.length + degree / 2) / degree,
      Int(run.color.red),
    )
  })
}

test runs_of {
  "", 10_000                                       => []
  `text 10 15 0 60 "|"`, 20_000                    => [(30, 120, 32_768)]
  "circle 10 0 10", 10_000                         => [(30, 120, 32_768)]
  "color 800000\npolygon 0 0 -20 0 0 -2e1", 10_000 => [(180, 90, 7073)]
  "line 10 0 0 20 0", 10_000                       => [(60, 60, 32_768)]
}

test "black paints over what came before" {
  expect runs_of("circle 0 0 20\ncolor 000000\ncircle 10 0 10", 10_000)
    == [(0, 30, 32_768), (30, 120, 0), (150, 210, 32_768)]
}

fn complaint(text: Str) -> Text {
  _ = parse(text) catch e { return "{e.line else 0}: {e.message}" }
  "accepted"
}

test "mistakes" {
  expect complaint("\nsquare 1") == "2: 'square' isn't a shape or 'color'"
  expect complaint("circle 0 0 1 1") == "1: didn't expect '1'"
  expect complaint("circle 0 0 0")
    == "1: expected a radius, above 0 and up to 100000 mm, but found '0'"
  expect complaint("circle nan 0 1") == "1: expected x, from -100000 to 100000 mm, but found 'nan'"
  expect complaint("circle 0 -1e6 1")
    == "1: expected y, from -100000 to 100000 mm, but found '-1e6'"
  expect complaint("polygon 0 0 1 1")
    == "1: expected x, from -100000 to 100000 mm, but the line ended"
  expect complaint("line 1 0 0 1 1 2")
    == "1: expected y, from -100000 to 100000 mm, but the line ended"
  expect complaint("text 1 0 0 9 two words") == "1: didn't expect 'words'"
  expect complaint("text 1 0 0 9 €5") == "1: the font only has printable ASCII, and not '€'"
  expect complaint("color #ff0000")
    == "1: expected six hex digits with no #, such as ff8800, but the line ended"
}

test "the largest and smallest numbers don't overflow" {
  size = each("5e-324", "1e-300", "0.0001", "100000")
  place = each("0", "5e-324", "-1e-160", "0.0001", "-100000")
  picture = parse("""
    circle {place} 0 {size}
    line {size} {place} {size} 0 {place}
    polygon 0 0 {size} {place} {place} {size}
    """)
  expect picture.runs(each(0, 1, 100_000_000)).sum(run => run.arc.length) <= arcs.full_turn
}

type Coordinate = Int where -12 <= it <= 12
type Ink = ff0000 | ffffff | c00000  // With so few, neighbors often have the same color.
type Circles = List<(Coordinate, Coordinate, Ink)> where it.size <= 12

test "each point of a ring has the color of the last shape that covers it" (circles: Circles) {
  text = circles.map(((x, y, ink)) => "color {ink.name}\ncircle {x} {y} 9.5").join("\n")
  runs = parse(text).runs(10_000)
  for step in 0..120 {
    angle = step * 3 * degree + 1000
    radians = (F64(angle) / F64(degree)).to_radians()
    top = circles.last_where(((x, y, _)) => {
      (10.0 * radians.sin() - F64(x)).hypot(10.0 * radians.cos() - F64(y)) < 9.5
    })

    here = runs.filter(run => run.arc.start <= angle < run.arc.start + run.arc.length)
    expect here.map(run => some(run.color))
      == if top is some((_, _, ink)) { [color.from_hex(ink.name)] } else { [] }
  }
}
