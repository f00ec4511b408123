// Sets words along the rings, within the room that they're given.
import math { tau }
import ./arcs { Angle, Arc, Extent, SlotCount, full_turn }
import ./bent { FineAngle, Pen, Sketch, Stroke, fine_turn, fineness }
import ./font { Glyph }
import ./rig
import ./rows { Rows }

// This many columns are left dark after each glyph, however wide the pen is.
const gap_columns = 2

// Half of it lies to each side of the words' center.
pub type Room = Int where 0 < it <= full_turn and it % 2 == 0

// Columns are under a slot apart if the capitals are `too_short`, or if the words are `too_long`
// for their room.
pub type Problem = no_words | no_ring_for_tail(Char) | too_short | too_long

// `extent` is the angle that the characters and all their gaps take.
pub data Lettering { sketch: Sketch, extent: Extent }

// How far apart the columns are, and how far the pen reaches to each side.
type Spacing { column: FineAngle, reach: FineAngle, extent: Extent }

fn Spacing.gap(self) -> Int { gap_columns * @column + 2 * @reach }

pub fn set(
  text: Str,
  pen_width: F64,
  center: Angle,
  room: Room,
  font_rows: Rows,
  slots: SlotCount,
) -> Lettering {
  require pen_width > 0.0

  characters = text.char_list()
  if characters.is_empty() { fail Problem.no_words }
  glyphs = characters.map(character => Glyph.of(character))
  spacing = fit(glyphs, pen_width, room, font_rows, slots)

  // The last gap is left out, so that it's the ink that is centered.
  length = glyphs.sum(glyph => glyph.width) * spacing.column + (glyphs.size - 1) * spacing.gap()
  var strokes = List<Stroke>(), left = (room * fineness - length) / 2
  for at, glyph in glyphs {
    placed = strokes_of(glyph, left, spacing.column, room, font_rows)
      else fail Problem.no_ring_for_tail(characters[at])
    strokes.append(placed)
    left += glyph.width * spacing.column + spacing.gap()
  }

  arc = Arc { start: arcs.normalize(center - room / 2), length: room }
  sketch = Sketch.new(arc, Pen { width: pen_width, reach: spacing.reach }, strokes)
  Lettering { sketch, extent: spacing.extent }
}

// Narrows the columns, but not the pen, if that's needed to fit the room.
fn fit(glyphs: [Glyph], pen_width: F64, room: Room, font_rows: Rows, slots: SlotCount) -> Spacing {
  require glyphs.size > 0

  // Lengths along the words are measured on the circle that's halfway up the capitals.
  (inner, outer) = (font_rows.inner_radius(), font_rows.outer_radius())
  per_millimeter = F64(fine_turn) / tau / (F64(inner + outer) / 2000.0)
  natural = (rig.millimeters(outer - inner) / F64(font.capital_height) * per_millimeter).to_int()
    else panic("capitals are no taller than twice their middle's radius")
  if natural * slots < fine_turn { fail Problem.too_short }

  // Rounding up gives the thinnest pen some width.
  reach = (pen_width * per_millimeter / 2.0 + 1.0).to_int(1, fine_turn) else fail Problem.too_long
  if 2 * reach > room * fineness / glyphs.size { fail Problem.too_long }

  pens = 2 * reach * glyphs.size
  columns = glyphs.sum(glyph => glyph.width) + gap_columns * glyphs.size
  widest = (room * fineness - pens) / columns
  if natural <= widest {
    return Spacing { column: natural, reach, extent: (columns * natural + pens) / fineness }
  }

  if widest * slots < fine_turn { fail Problem.too_long }
  Spacing { column: widest, reach, extent: room }
}

// `left` is how far the glyph begins from the start of the room, in the direction of reading.
// Returns none if one of its rows has no ring.
fn strokes_of(
  glyph: Glyph,
  left: Int,
  column: FineAngle,
  room: Room,
  font_rows: Rows,
) -> List<Stroke>? {
  var strokes = List<Stroke>()
  for path in glyph.paths {
    var points = List<bent.Point>()
    for point in path {
      along = left + point.column * column
      offset = match font_rows.side {
        :over => along
        :under => room * fineness - along
      }

      points.push(bent.Point { offset, radius: try font_rows.radius(point.row) })
    }

    if points is [dot] { strokes.push(Stroke { from: dot, to: dot }) }
    for at in 1..points.size {
      strokes.push(Stroke { from: points[at - 1], to: points[at] })
    }
  }

  strokes
}
