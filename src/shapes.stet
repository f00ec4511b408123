// Finds where a shape meets a ring around the hub. No grid of pixels comes in between.
//
// Lengths are in millimeters from the hub, with x to the viewer's right and y up.
import math { tau }
import ./arcs { Angle, Arc, Span, full_turn }

pub data Point { x: F64, y: F64 }

pub fn Point.distance(self) -> F64 { (@x * @x + @y * @y).sqrt() }
pub fn Point.angle(self) -> Angle { arcs.normalize(from_radians(@x.atan2(@y))) }

fn from_radians(radians: F64) -> Int {
  (radians * (F64(full_turn) / tau)).round().to_int() else panic("every coordinate is finite")
}

// Only rings with a radius from `near` to `far` can meet the shape.
pub type Shape { near: F64, far: F64, outline: Outline }

type Outline = circle(Circle) | polygon(List<Edge>)
type Circle { radius: F64, distance: F64, bearing: Angle }

// An edge's line is closest to the hub at its foot.
type Edge {
  from: Corner,
  to: Corner,
  foot: Point,
  direction: Point,    // one millimeter along the edge
  clearance: F64,      // from the hub to the foot
  is_clockwise: Bool,  // as seen from the hub
}

// `along` is how far past its edge's foot the corner is.
type Corner { distance: F64, angle: Angle, along: F64 }

pub fn circle(center: Point, radius: F64) -> Shape {
  distance = center.distance()
  outline = Outline.circle(Circle { radius, distance, bearing: center.angle() })
  Shape { near: distance - radius, far: distance + radius, outline }
}

// The corners may go either way around. Wherever the outline crosses itself, all that it winds
// around is filled.
pub fn polygon(points: [Point]) -> Shape {
  var edges = List<Edge>(), near = F64.infinity(), far = 0.0, windings = 0
  for at, point in points {
    edge = Edge.between(point, points[(at + 1) % points.size]) else continue
    near = min(near, edge.nearest())
    far = max(far, edge.from.distance)
    windings += edge.passes_of_start(edge.from.angle, edge.to.angle)
    edges.push(edge)
  }

  // A polygon around the hub also covers every ring that's too small to reach its edges.
  Shape { near: if windings == 0 { near } else { 0.0 }, far, outline: :polygon(edges) }
}

// Returns what a round pen covers as it's drawn through the points. One point makes a dot.
pub fn stroke(points: [Point], width: F64) -> List<Shape> {
  var shapes = points.map(point => circle(point, width / 2.0))
  for at in 1..points.size {
    (from, to) = (points[at - 1], points[at])
    along = direction_between(from, to) else continue
    (x, y) = (along.y * width / 2.0, -along.x * width / 2.0)
    shapes.push(polygon([
      Point { x: from.x + x, y: from.y + y },
      Point { x: to.x + x, y: to.y + y },
      Point { x: to.x - x, y: to.y - y },
      Point { x: from.x - x, y: from.y - y },
    ]))
  }

  shapes
}

fn direction_between(from: Point, to: Point) -> Point? {
  length = (to.x - from.x).hypot(to.y - from.y)
  if length == 0.0 { return none }
  Point { x: (to.x - from.x) / length, y: (to.y - from.y) / length }
}

fn Edge.between(from: Point, to: Point) -> Edge? {
  direction = try direction_between(from, to)
  side = from.y * direction.x - from.x * direction.y
  Edge {
    from: Corner { distance: from.distance(), angle: from.angle(), along: dot(from, direction) },
    to: Corner { distance: to.distance(), angle: to.angle(), along: dot(to, direction) },
    foot: Point { x: -side * direction.y, y: side * direction.x },
    direction,
    clearance: side.abs(),
    is_clockwise: side > 0.0,
  }
}

fn dot(a: Point, b: Point) -> F64 { a.x * b.x + a.y * b.y }

fn Edge.nearest(self) -> F64 {
  nearer_end = min(@from.distance, @to.distance)
  if @from.along < 0.0 < @to.along { min(@clearance, nearer_end) } else { nearer_end }
}

// Returns 1 if going from one angle to another along this edge passes the starting angle clockwise,
// -1 if it passes it the other way, and otherwise 0. An edge turns by 0 to 180 degrees as seen from
// the hub, and a margin of 90 on each side keeps rounding from changing the answer.
fn Edge.passes_of_start(self, from: Angle, to: Angle) -> Int {
  least = if @is_clockwise { -full_turn / 4 } else { -3 * full_turn / 4 }
  if to - from < least { 1 } else if to - from >= least + full_turn { -1 } else { 0 }
}

// Returns the angle at which the edge enters the ring, if `way` is -1, or leaves it, if 1.
fn Edge.crossing(self, radius: F64, way: F64) -> Angle {
  // For a line that only touches the ring, rounding can take this square just below zero.
  along = way * max((radius - @clearance) * (radius + @clearance), 0.0).sqrt()

  // When a corner is all but on the ring, rounding may have judged it to be on the wrong side. The
  // line then crosses beyond the edge, perhaps far around the ring, so the corner is the crossing.
  if along <= @from.along { return @from.angle }
  if along >= @to.along { return @to.angle }
  Point { x: @foot.x + along * @direction.x, y: @foot.y + along * @direction.y }.angle()
}

// Calls `found` with each span of the ring that's inside the shape. The radius must be above zero.
pub inline fn Shape.cut(self, radius: F64, found: fn(Span)) {
  if not (@near <= radius <= @far) { return }

  match @outline {
    :circle(circle) => {
      (before, after) = circle.arc(radius).split()
      if before.start < before.end { found(before) }
      if after.start < after.end { found(after) }
    }
    :polygon(edges) => cut_polygon(edges, radius, found)
  }
}

fn Circle.arc(self, ring: F64) -> Arc {
  if ring + @distance <= @radius { return Arc { start: 0, length: full_turn } }
  if (ring - @distance).abs() >= @radius { return Arc { start: 0, length: 0 } }

  // This is the law of cosines in its half-angle form, which stays accurate for a small circle.
  inside = (@radius - (ring - @distance)) * (@radius + (ring - @distance))
  outside = (ring + @distance - @radius) * (ring + @distance + @radius)
  half = from_radians(2.0 * inside.sqrt().atan2(outside.sqrt()))
  Arc { start: arcs.normalize(@bearing - half), length: 2 * half }
}

type Crossing { angle: Angle, change: Int }

// A point on the ring is inside the polygon if the outline, on balance, crosses the ray that leads
// outward from it. Only the parts of the outline that are outside the ring can do that. So the
// count goes up at each angle where the outline leaves the ring, and down where it enters, and it
// begins as the number of times that those parts pass the starting angle.
//
// Each corner is judged once to be inside or outside, for both of its edges. That's why a corner
// on the ring, or an edge that only touches it, needs no special case.
fn cut_polygon(edges: [Edge], radius: F64, found: fn(Span)) {
  var crossings = List<Crossing>(), windings = 0
  for edge in edges {
    starts_outside = edge.from.distance > radius
    ends_outside = edge.to.distance > radius
    if edge.nearest() > radius {
      windings += edge.passes_of_start(edge.from.angle, edge.to.angle)
      continue
    }

    if starts_outside {
      angle = edge.crossing(radius, -1.0)
      windings += edge.passes_of_start(edge.from.angle, angle)
      crossings.push(Crossing { angle, change: -1 })
    }

    if ends_outside {
      angle = edge.crossing(radius, 1.0)
      windings += edge.passes_of_start(angle, edge.to.angle)
      crossings.push(Crossing { angle, change: 1 })
    }
  }

  crossings.sort_by_int(crossing => crossing.angle)
  var start = 0
  for crossing in crossings {
    if windings != 0 and start < crossing.angle { found(Span { start, end: crossing.angle }) }
    windings += crossing.change
    start = crossing.angle
  }

  if windings != 0 { found(Span { start, end: full_turn }) }
}
