import ./arcs { degree }
import ./color
import ./helpers { rings_with }
import ./picture { Picture }
import ./rows { Side }

// The rings are 7 mm apart, and capitals run from 84 to 126 mm. So columns are 7 mm apart too, and
// a degree is 1.83 mm long.
fn on_nine_rings(
  side: Side,
  text: Str,
  pen: F64,
  center: Int,
  room: Room,
  slots: SlotCount = 360,
) -> Lettering {
  lamp_rings = rings_with("strip 0 70 7 9\nlamp-width 5")
  font_rows = rows.between(lamp_rings, 5000, side, 84_000, 126_000)
  set(text, pen, center * degree, room, font_rows, slots)
}

// What's lit on a ring, in degrees.
fn lit(words: Lettering, millimeters: Int) -> Text {
  var image = Picture.new()
  image.add_bent(words.sketch, color.white)
  image.runs(1000 * millimeters)
    .map(run => "{show(run.arc.start)}-{show(run.arc.start + run.arc.length)}")
    .join(" ")
}

fn show(angle: Int) -> Text { (F64(angle) / F64(degree)).to_fixed(2) }

test "words over the hub read clockwise, with their tops outward" {
  words = on_nine_rings(:over, "L", 4.0, 0, full_turn)
  expect lit(words, 84) == "0.00-8.73 351.27-360.00"
  expect lit(words, each(91, 98, 105, 112, 119, 126)) == "351.27-353.45"
  expect lit(words, each(70, 77)) == ""
  expect show(words.spacing.extent) == "25.10"
}

test "words under the hub read counterclockwise, with their tops inward" {
  words = on_nine_rings(:under, "L", 4.0, 180, full_turn)
  expect lit(words, 126) == "171.27-188.73"
  expect lit(words, each(84, 91, 98, 105, 112, 119)) == "186.55-188.73"
  expect lit(words, each(70, 77)) == ""
}

test "dots, spaces and tails" {
  // The marks are 50 mm apart: two gaps of 18 mm, and the space's two columns.
  words = on_nine_rings(:over, ". |", 4.0, 90, full_turn)
  expect lit(words, 84) == "75.27-77.45 102.55-104.73"
  expect lit(words, each(77, 91)) == "102.55-104.73"
  expect on_nine_rings(:over, " ", 4.0, 90, full_turn).sketch.strokes.is_empty()
}

test "to fit their room, columns are narrowed and the pen isn't" {
  // The pen is 2.18 degrees wide, which leaves 2.97 for each of the six columns.
  words = on_nine_rings(:over, "L", 4.0, 90, 20 * degree)
  expect lit(words, 84) == "82.97-97.03" and lit(words, 126) == "82.97-85.15"
  expect words.spacing.extent == 20 * degree
}

test "columns have to be a slot apart" {
  // They're 3.82 degrees apart, which is a 94.2th of a turn.
  expect show(on_nine_rings(:over, "L", 4.0, 0, full_turn, slots: 95).spacing.extent) == "25.10"
  expect on_nine_rings(:over, "L", 4.0, 0, full_turn, slots: 94) fails :too_short

  // Six slots and the pen take 8.1827 degrees.
  expect on_nine_rings(:over, "L", 4.0, 0, 8_183_000).spacing.extent == 8_183_000
  expect on_nine_rings(:over, "L", 4.0, 0, each(8_182_000, 2_000_000, 1000)) fails :too_long
  expect on_nine_rings(:over, "L", 5e-324, 0, 6 * degree) fails :too_long
  expect on_nine_rings(:over, "L", 100_000.0, 0, full_turn) fails :too_long
}

test "words need a glyph and a ring for everything" {
  expect on_nine_rings(:over, "", 4.0, 0, full_turn) fails :no_words
  expect on_nine_rings(:under, "Jog", 4.0, 0, full_turn) fails :no_ring_for_tail('g')
  expect on_nine_rings(:over, "é", 4.0, 0, full_turn) fails font.NoGlyph { character: 'é' }
}

test "the longest words that fit a turn don't drift, or meet themselves" {
  // Each mark and its gap take an equal part of the turn, which isn't a whole angle.
  count = 32_003
  spans =
    on_nine_rings(:over, ".".repeat(count), 0.0001, 180, full_turn, 65_535).sketch.spans(84_000)
  expect spans.size == count
  for at, span in spans {
    expect (span.start + span.end - (2 * at + 1) * full_turn / count).abs() <= 2
  }
}
