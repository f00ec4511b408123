// Finds where strokes that are bent around the hub meet a ring.
//
// Before they're bent, angle runs across the page and radius runs up it. So a ring is a level line,
// and an upright stroke covers the same angles on every ring.
import ./arcs { Arc, Span, full_turn }
import ./rig { Micrometers }

// Angles here are a million times finer than an arc's, so that rounding the width of a column
// doesn't move the last of many thousands.
pub const fineness = 1_000_000
pub const fine_turn = full_turn * fineness

pub type FineAngle = Int where 0 <= it <= fine_turn
type Fraction = F64 where 0.0 <= it <= 1.0

// `offset` is clockwise from the start of the sketch's room.
pub data Point { offset: FineAngle, radius: Micrometers }

// A stroke whose ends are the same is a dot.
pub data Stroke { from: Point, to: Point }

// A round pen is `width` millimeters from top to bottom, and covers `reach` to each side.
pub data Pen { width: F64, reach: FineAngle } where width > 0.0, reach > 0

// What one pen draws within an arc. No stroke has an end below `inner` or above `outer`.
pub type Sketch {
  pub readonly room: Arc,
  pub readonly pen: Pen,
  pub readonly strokes: List<Stroke>,
  inner: Micrometers,
  outer: Micrometers,
}
  claim every stroke in @strokes { stroke.fits(@room.length, @pen.reach) }
  claim every stroke in @strokes {
    @inner <= stroke.from.radius <= @outer and @inner <= stroke.to.radius <= @outer
  }

// Whether a pen that's at this point is wholly inside a room of this length.
pub spec fn Point.fits(self, room: Int, reach: Int) -> Bool {
  reach <= @offset and @offset + reach < room * fineness
}

pub spec fn Stroke.fits(self, room: Int, reach: Int) -> Bool {
  @from.fits(room, reach) and @to.fits(room, reach)
}

pub spec fn has_end(strokes: [Stroke], offset: Int, radius: Int) -> Bool {
  any stroke in strokes {
    (stroke.from.offset == offset and stroke.from.radius == radius)
      or (stroke.to.offset == offset and stroke.to.radius == radius)
  }
}

// Where a point is in the picture, once it has been bent.
pub spec fn Point.angle(self, room: Arc) -> Int {
  (room.start + @offset / fineness).floor_mod(full_turn)
}

// Whether one of a ring's spans has this point, if it's on that ring.
pub spec fn is_painted(point: Point, room: Arc, ring: Int, spans: [Span]) -> Bool {
  point.radius != ring or any span in spans { span.has(point.angle(room)) }
}

// One point makes a dot.
pub fn strokes_through(points: [Point]) -> List<Stroke> {
  claim every point in points { has_end(result, point.offset, point.radius) }
  claim every stroke in result { points.has(stroke.from) and points.has(stroke.to) }

  if points.size <= 1 { return points.map(dot => Stroke { from: dot, to: dot }) }
  List.filled_by(points.size - 1, at => Stroke { from: points[at], to: points[at + 1] })
}

pub fn Sketch.new(room: Arc, pen: Pen, take strokes: List<Stroke>) -> Sketch {
  proved require every stroke in strokes { stroke.fits(room.length, pen.reach) }

  claim result.room == room and identical(result.pen, pen) and result.strokes == old strokes

  var inner: Micrometers = rig.max_micrometers, outer: Micrometers = 0
  for stroke in strokes {
    inner = min(inner, min(stroke.from.radius, stroke.to.radius))
    outer = max(outer, max(stroke.from.radius, stroke.to.radius))
  }

  Sketch { room, pen, strokes, inner, outer }
}

// Returns the spans of a ring that the pen covers. Those of different strokes may overlap.
pub fn Sketch.spans(self, ring: Micrometers) -> List<Span> {
  // Both ends of every stroke are painted, and nothing outside the room is.
  claim every stroke in @strokes {
    is_painted(stroke.from, @room, ring, result) and is_painted(stroke.to, @room, ring, result)
  }

  claim every span in result {
    every angle in span.start..span.end { @room.has(angle) }
  }

  var spans = List<Span>()
  if ring < @inner and not @pen.reaches(@inner - ring) { return spans }
  if ring > @outer and not @pen.reaches(ring - @outer) { return spans }

  for stroke in @strokes {
    stretch = @pen.cut(stroke, ring) else continue
    (before, after) = stretch.arc(@room).split()
    spans.push(before)
    if after.start < after.end { spans.push(after) }
  }

  spans
}

// Part of a ring, as offsets. It includes both of them.
type Stretch { first: Int, last: Int }

spec fn has_offset(stretch: Stretch?, offset: Int) -> Bool {
  stretch is some(found) and found.first <= offset <= found.last
}

// Whether a stretch is no further beyond a stroke's ends than the pen reaches.
spec fn is_beside(stretch: Stretch, stroke: Stroke, reach: Int) -> Bool {
  min(stroke.from.offset, stroke.to.offset) - reach
    <= stretch.first
    <= stretch.last
    <= max(stroke.from.offset, stroke.to.offset) + reach
}

// Rounding outward keeps the thinnest pen from leaving nothing.
fn Stretch.arc(self, room: Arc) -> Arc {
  (first, last) = (@first / fineness, @last / fineness)
  Arc { start: arcs.normalize(room.start + first), length: last - first + 1 }
}

fn joined(one: Stretch?, other: Stretch?) -> Stretch? {
  a = one else return other
  b = other else return one
  Stretch { first: min(a.first, b.first), last: max(a.last, b.last) }
}

// A stroke's outline is two round ends and two straight sides. It has no dents, so it covers all of
// the ring between the places where those meet it.
fn Pen.cut(self, stroke: Stroke, ring: Micrometers) -> Stretch? {
  claim if result is some(stretch) { is_beside(stretch, stroke, @reach) }
  claim if stroke.from.radius == ring { has_offset(result, stroke.from.offset) }
  claim if stroke.to.radius == ring { has_offset(result, stroke.to.offset) }

  ends = joined(@cut_end(stroke.from, ring), @cut_end(stroke.to, ring))
  joined(ends, joined(@cut_side(stroke, ring, -1), @cut_side(stroke, ring, 1)))
}

// The distance is exact until this one division, so a ring that the pen only touches is always
// dark, whatever the radii are.
fn Pen.depth(self, distance: Micrometers) -> F64 { 2.0 * rig.millimeters(distance) / @width }
fn Pen.reaches(self, distance: Micrometers) -> Bool { @depth(distance) < 1.0 }

fn Pen.cut_end(self, end: Point, ring: Micrometers) -> Stretch? {
  distance = (ring - end.radius).abs()
  if not @reaches(distance) { return none }
  depth = @depth(distance)
  half = part_of(@reach, (1.0 - depth * depth).sqrt())
  Stretch { first: end.offset - half, last: end.offset + half }
}

// `side` is 1 for the side that faces clockwise, and -1 for the other.
fn Pen.cut_side(self, stroke: Stroke, ring: Micrometers, side: Int) -> Stretch? {
  require side == 1 or side == -1

  claim if result is some(stretch) { is_beside(stretch, stroke, @reach) }

  if stroke.from.radius == stroke.to.radius { return none }
  (low, high) = if stroke.from.radius < stroke.to.radius {
    (stroke.from, stroke.to)
  } else {
    (stroke.to, stroke.from)
  }

  across = F64(high.offset - low.offset) / F64(@reach) * @width / 2.0
  up = rig.millimeters(high.radius - low.radius)
  length = across.hypot(up)

  // How far up the stroke the pen is when this side of it is on the ring.
  along = (F64(ring - low.radius) / 1000.0 + F64(side) * across / length * @width / 2.0) / up
  if not (0.0 < along < 1.0) { return none }
  offset =
    low.offset + part_of(high.offset - low.offset, along) + side * part_of(@reach, up / length)
  Stretch { first: offset, last: offset }
}

fn part_of(whole: Int, fraction: Fraction) -> Int {
  require -fine_turn <= whole <= fine_turn

  claim min(whole, 0) <= result <= max(whole, 0)

  (F64(whole) * fraction).to_int() else panic("a part is no more than the whole")
}
