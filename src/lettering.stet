// Sets words along the rings, within the room that they're given.
import math { tau }
import ./arcs { Angle, Arc, Extent, SlotCount, full_turn }
import ./bent { FineAngle, Pen, Sketch, Stroke, fine_turn, fineness }
import ./font { Glyph }
import ./rig
import ./rows { Rows }

// This many columns are left dark after each glyph, however wide the pen is.
const gap_columns = 2

// Half of it lies to each side of the words' center.
pub type Room = Int where 0 < it <= full_turn and it % 2 == 0

// Columns are under a slot apart if the capitals are `too_short`, or if the words are `too_long`
// for their room.
pub type Problem = no_words | no_ring_for_tail(Char) | too_short | too_long

pub data Lettering { sketch: Sketch, spacing: Spacing }

// How far apart the columns are, how far the pen reaches to each side, and the angle that the
// characters and all their gaps take.
pub data Spacing { column: FineAngle, reach: FineAngle, extent: Extent } where column > 0, reach > 0

fn Spacing.gap(self) -> Int { gap_columns * @column + 2 * @reach }

// How much of the turn these glyphs take, each with its gap.
spec fn taken(glyphs: [Glyph], spacing: Spacing) -> Int {
  glyphs.sum(glyph => glyph.width) * spacing.column
    + glyphs.size * (2 * spacing.column + 2 * spacing.reach)
}

// Whether each end and corner of a glyph is the end of a stroke, in its column and on its row's
// ring.
spec fn is_drawn(
  strokes: [Stroke],
  glyph: Glyph,
  left: Int,
  column: Int,
  room: Int,
  font_rows: Rows,
) -> Bool {
  every path in glyph.paths {
    every point in path {
      along = left + point.column * column
      offset = if font_rows.side is :over { along } else { room * fineness - along }
      font_rows.radius(point.row) is some(radius) and bent.has_end(strokes, offset, radius)
    }
  }
}

// Whether all the glyphs are drawn in order, with the same margin before the first as after the
// last.
spec fn are_drawn(
  strokes: [Stroke],
  glyphs: [Glyph],
  spacing: Spacing,
  room: Int,
  font_rows: Rows,
) -> Bool {
  margin = (room * fineness - taken(glyphs, spacing)) / 2 + spacing.column + spacing.reach
  every at, glyph in glyphs {
    is_drawn(strokes, glyph, margin + taken(glyphs[..at], spacing), spacing.column, room, font_rows)
  }
}

pub fn set(
  text: Str,
  pen_width: F64,
  center: Angle,
  room: Room,
  font_rows: Rows,
  slots: SlotCount,
) -> Lettering {
  require pen_width > 0.0

  // A sketch never paints outside its room, and this one's is centered where it was asked to be.
  claim if succeeds {
    result.sketch.room.length == room
      and (result.sketch.room.start + room / 2) % full_turn == center
  }

  claim if succeeds {
    are_drawn(result.sketch.strokes, glyphs_of(text), result.spacing, room, font_rows)
  }

  claim if succeeds { result.spacing.column * slots >= fine_turn }

  glyphs = glyphs_of(text)
  if glyphs.is_empty() { fail Problem.no_words }
  spacing = fit(glyphs, pen_width, room, font_rows, slots)
  strokes = draw(glyphs, spacing, room, font_rows)
  arc = Arc { start: arcs.normalize(center - room / 2), length: room }
  sketch = Sketch.new(arc, Pen { width: pen_width, reach: spacing.reach }, strokes)
  Lettering { sketch, spacing }
}

fn glyphs_of(text: Str) -> List<Glyph> { text.char_list().map(character => Glyph.of(character)) }

// Narrows the columns, but not the pen, if that's needed to fit the room.
fn fit(glyphs: [Glyph], pen_width: F64, room: Room, font_rows: Rows, slots: SlotCount) -> Spacing {
  require glyphs.size > 0

  claim if succeeds {
    taken(glyphs, result) <= room * fineness and result.column * slots >= fine_turn
  }

  // Lengths along the words are measured on the circle that's halfway up the capitals.
  (inner, outer) = (font_rows.inner_radius(), font_rows.outer_radius())
  per_millimeter = F64(fine_turn) / tau / (F64(inner + outer) / 2000.0)
  natural = (rig.millimeters(outer - inner) / F64(font.capital_height) * per_millimeter).to_int()
    else panic("capitals are no taller than twice their middle's radius")
  if natural * slots < fine_turn { fail Problem.too_short }

  // Rounding up gives the thinnest pen some width.
  reach = (pen_width * per_millimeter / 2.0 + 1.0).to_int(1, fine_turn) else fail Problem.too_long
  if 2 * reach > room * fineness / glyphs.size { fail Problem.too_long }

  pens = 2 * reach * glyphs.size
  columns = glyphs.sum(glyph => glyph.width) + gap_columns * glyphs.size
  widest = (room * fineness - pens) / columns
  if natural <= widest {
    return Spacing { column: natural, reach, extent: (columns * natural + pens) / fineness }
  }

  if widest * slots < fine_turn { fail Problem.too_long }
  Spacing { column: widest, reach, extent: room }
}

fn draw(glyphs: [Glyph], spacing: Spacing, room: Room, font_rows: Rows) -> List<Stroke> {
  proved require taken(glyphs, spacing) <= room * fineness

  claim if succeeds { are_drawn(result, glyphs, spacing, room, font_rows) }
  claim if succeeds {
    every stroke in result { stroke.fits(room, spacing.reach) }
  }

  // The last gap is left out, so that it's the ink that is centered.
  length = glyphs.sum(glyph => glyph.width) * spacing.column + (glyphs.size - 1) * spacing.gap()
  margin = (room * fineness - length) / 2
  var strokes = List<Stroke>(), left = margin
  for at, glyph in glyphs {
    invariant left == margin + taken(glyphs[..at], spacing)
    invariant every stroke in strokes { stroke.fits(room, spacing.reach) }
    invariant every done in 0..at {
      is_drawn(
        strokes,
        glyphs[done],
        margin + taken(glyphs[..done], spacing),
        spacing.column,
        room,
        font_rows,
      )
    }

    prove taken(glyphs[..at + 1], spacing) <= taken(glyphs, spacing)
    strokes.append(strokes_of(glyph, left, spacing, room, font_rows))
    left += glyph.width * spacing.column + spacing.gap()
  }

  strokes
}

// `left` is how far the glyph begins from the start of the room, in the direction of reading.
fn strokes_of(
  glyph: Glyph,
  left: Int,
  spacing: Spacing,
  room: Room,
  font_rows: Rows,
) -> List<Stroke> {
  proved require spacing.reach < left
  proved require left + glyph.width * spacing.column + spacing.reach < room * fineness

  claim if succeeds {
    is_drawn(result, glyph, left, spacing.column, room, font_rows)
  }

  claim if succeeds {
    every stroke in result { stroke.fits(room, spacing.reach) }
  }

  var strokes = List<Stroke>()
  for path in glyph.paths {
    points = path.map(point => {
      along = left + point.column * spacing.column
      offset = match font_rows.side {
        :over => along
        :under => room * fineness - along
      }

      radius = font_rows.radius(point.row) else fail Problem.no_ring_for_tail(glyph.character)
      bent.Point { offset, radius }
    })

    strokes.append(bent.strokes_through(points))
  }

  strokes
}
