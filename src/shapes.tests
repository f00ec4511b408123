import random
import ./arcs { degree }

fn at(x: F64, y: F64) -> Point { Point { x, y } }

fn spans_of(shapes: [Shape], radius: F64) -> List<Span> {
  var spans = List<Span>()
  for shape in shapes { shape.cut(radius, span => spans.push(span)) }
  spans
}

// Each span, to the nearest degree.
fn degrees(shape: Shape, radius: F64) -> List<(Int, Int)> {
  spans_of([shape], radius)
    .map(span => ((span.start + degree / 2) / degree, (span.end + degree / 2) / degree))
}

test "circles, worked by hand" {
  expect degrees(circle(at(10.0, 0.0), 10.0), 10.0) == [(30, 150)]
  expect degrees(circle(at(0.0, 10.0), 10.0), 10.0) == [(300, 360), (0, 60)]
  expect degrees(circle(at(0.0, 0.0), 10.0), 10.0) == [(0, 360)]
  expect degrees(circle(at(0.0, 0.0), 10.0), 10.5) == []
  expect degrees(circle(at(0.0, -20.0), 10.0), 10.0) == []
}

test "polygons, worked by hand" {
  quarter = polygon([at(0.0, 0.0), at(20.0, 0.0), at(20.0, -20.0), at(0.0, -20.0)])
  expect degrees(quarter, 10.0) == [(90, 180)]
  expect degrees(quarter, 0.001) == [(90, 180)]
  expect degrees(quarter, 30.0) == []

  top = polygon([at(-20.0, 5.0), at(20.0, 5.0), at(20.0, 20.0), at(-20.0, 20.0)])
  expect degrees(top, 10.0) == [(0, 60), (300, 360)]

  around_hub = polygon([at(-9.0, -9.0), at(9.0, -9.0), at(0.0, 9.0)])
  expect degrees(around_hub, 1.0) == [(0, 360)]
  expect degrees(polygon([at(3.0, 4.0), at(3.0, 4.0), at(3.0, 4.0)]), 5.0) == []
}

// On so small a grid, corners often lie on the ring or the hub, and edges often touch the ring.
type Coordinate = Int where -6 <= it <= 6
type Radius = Int where 1 <= it <= 8
type Corners = List<(Coordinate, Coordinate)> where 1 <= it.size <= 9

fn points_of(corners: Corners) -> List<Point> { corners.map(((x, y)) => at(F64(x), F64(y))) }

// Compares points all around the ring with a model, which returns none for one on the outline.
fn expect_same(shapes: [Shape], radius: Radius, is_inside: fn(Point) -> Bool?) {
  spans = spans_of(shapes, F64(radius))
  for step in 0..120 {
    angle = step * 3 * degree + 1000
    radians = (F64(angle) / F64(degree)).to_radians()
    expected = is_inside(at(F64(radius) * radians.sin(), F64(radius) * radians.cos())) else continue
    expect spans.any(span => span.start <= angle < span.end) == expected
  }
}

fn is_within(distance: F64, limit: F64) -> Bool? {
  if (distance - limit).abs() < 1e-6 { none } else { distance < limit }
}

fn distance_to_segment(p: Point, a: Point, b: Point) -> F64 {
  (x, y) = (b.x - a.x, b.y - a.y)
  part = if a == b { 0.0 } else { ((p.x - a.x) * x + (p.y - a.y) * y) / (x * x + y * y) }
  (a.x + part.clamp(0.0, 1.0) * x - p.x).hypot(a.y + part.clamp(0.0, 1.0) * y - p.y)
}

test "a circle has the points near its center" (
  x: Coordinate,
  y: Coordinate,
  size: Radius,
  ring: Radius,
) {
  shape = circle(at(F64(x), F64(y)), F64(size))
  expect_same([shape], ring, p => is_within((p.x - F64(x)).hypot(p.y - F64(y)), F64(size)))
}

fn expect_polygon(points: [Point], ring: Radius) {
  expect_same([polygon(points)], ring, p => {
    var windings = 0
    for i, a in points {
      b = points[(i + 1) % points.size]
      if distance_to_segment(p, a, b) < 1e-6 { return none }
      if (a.y <= p.y) != (b.y <= p.y) and a.x + (p.y - a.y) / (b.y - a.y) * (b.x - a.x) > p.x {
        windings += if b.y > a.y { 1 } else { -1 }
      }
    }

    windings != 0
  })
}

fn expect_stroke(points: [Point], width: Radius, ring: Radius) {
  expect_same(stroke(points, F64(width)), ring, p => {
    var nearest = F64.infinity()
    for i, a in points {
      nearest = min(nearest, distance_to_segment(p, a, points[max(i - 1, 0)]))
    }

    is_within(nearest, F64(width) / 2.0)
  })
}

test "a polygon has the points that it winds around" (corners: Corners, ring: Radius) {
  expect_polygon(points_of(corners), ring)
}

test "a stroke has the points near its path" (corners: Corners, width: Radius, ring: Radius) {
  expect_stroke(points_of(corners), width, ring)
}

// Returns a path that stops at a few places, most of them on the ring. Each stop is up to eight
// corners, which are anything from a millionth of the radius apart down to their last digits.
fn crowded_path(edit rng: random.Rng, ring: Radius) -> List<Point> {
  var points = List<Point>()
  for _ in 0..=rng.below(4) {
    distance = F64(ring) * [1.0, 1.0, 1.0, 1.0, 0.0, 0.5, 2.0][rng.below(7)]
    bearing = F64(rng.below(360)).to_radians()
    spread = [4e-16, 1e-15, 1e-15, 2e-15, 1e-14, 1e-10, 1e-6][rng.below(7)]
    for _ in 0..=rng.below(8) {
      radians = bearing + spread * rng.float()
      radius = distance + F64(ring) * spread * (rng.float() - 0.5) / 4.0
      points.push(at(radius * radians.sin(), radius * radians.cos()))
    }
  }

  // The path may begin and end in the middle of a stop.
  first = rng.below(points.size)
  points[first..] + points[..first]
}

test "a shape has its own points, however close together its corners are" (
  seed: u32,
  width: Radius,
  ring: Radius,
) {
  var rng = random.new(seed)
  for _ in 0..100 {
    points = crowded_path(edit rng, ring)
    expect_polygon(points, ring)
    expect_stroke(points, width, ring)
  }
}
