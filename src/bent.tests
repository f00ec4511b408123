import ./arcs { degree }

// In these tests a degree is as long as a millimeter, and the room is the whole turn.
fn at(degrees: Int, radius: Int) -> Point {
  Point { offset: degrees * degree * fineness, radius: 1000 * radius }
}

fn sketch_of(start: Int, width: Int, from: Point, to: Point) -> Sketch {
  pen = Pen { width: F64(width), reach: width * degree * fineness / 2 }
  Sketch.new(Arc { start: start * degree, length: full_turn }, pen, [Stroke { from, to }])
}

// Each span, to the nearest degree.
fn degrees(sketch: Sketch, ring: Int) -> List<(Int, Int)> {
  sketch.spans(1000 * ring)
    .map(span => ((span.start + degree / 2) / degree, (span.end + degree / 2) / degree))
}

test "an upright stroke covers the same angles on every ring, and has round ends" {
  upright = sketch_of(0, 10, at(90, 10), at(90, 80))
  expect degrees(upright, each(10, 11, 45, 80)) == [(85, 95)]
  expect degrees(upright, each(7, 83)) == [(86, 94)]
  expect degrees(upright, each(0, 5, 85)) == []
}

test "a stroke that crosses the starting angle is cut in two there" {
  expect degrees(sketch_of(300, 4, at(80, 20), at(40, 20)), 20) == [(338, 360), (0, 22)]
}

type Pitch = Int where 1 <= it <= 50_000

test "a ring that the pen only touches is dark" (radius: Pitch, pitch: Pitch) {
  pen = Pen { width: rig.millimeters(2 * pitch), reach: degree * fineness }
  middle = radius + pitch
  level = Stroke {
    from: Point { ..at(10, 0), radius: middle },
    to: Point { ..at(20, 0), radius: middle },
  }

  sketch = Sketch.new(Arc { start: 0, length: full_turn }, pen, [level])
  expect [radius, radius + 1, middle + pitch - 1, middle + pitch].map(
    ring => sketch.spans(ring).size
  ) == [0, 1, 1, 0]
}

test "the thinnest pen still paints each ring that its stroke crosses, even the hub" {
  pen = Pen { width: each(5e-324, 1e-300, 1e-9), reach: 1 }
  slanted = Stroke { from: at(10, 0), to: at(30, 2) }
  sketch = Sketch.new(Arc { start: 0, length: full_turn }, pen, [slanted])
  ring = each(0, 1, 2)
  expect degrees(sketch, ring) == [(10 + 10 * ring, 10 + 10 * ring)]
  expect sketch.spans(1000 * ring).all(span => span.start < span.end)
}

// On so small a grid, strokes are often level, upright or dots, and often end on the ring.
type Coordinate = Int where 0 <= it <= 8
type Width = Int where 1 <= it <= 9
type Start = Int where 330 <= it <= 359

test "a stroke has the points near its path" (
  from: (Coordinate, Coordinate),
  to: (Coordinate, Coordinate),
  width: Width,
  ring: Coordinate,
  start: Start,
) {
  spans = sketch_of(start, width, at(10 + from.0, from.1), at(10 + to.0, to.1)).spans(1000 * ring)
  (across, up) = (F64(to.0 - from.0), F64(to.1 - from.1))
  for step in 0..600 {
    offset = step * degree / 20 + 1000
    (x, y) = (F64(offset) / F64(degree) - F64(10 + from.0), F64(ring - from.1))
    part = if from == to { 0.0 } else { (x * across + y * up) / (across * across + up * up) }
    distance = (part.clamp(0.0, 1.0) * across - x).hypot(part.clamp(0.0, 1.0) * up - y)
    if (distance - F64(width) / 2.0).abs() < 2e-6 { continue }

    angle = (start * degree + offset) % full_turn
    expect spans.count(span => span.start <= angle < span.end) == Int(distance < F64(width) / 2.0)
  }
}
