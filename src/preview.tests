import ./helpers { dimmed_of, rig_with, top_right }

// Their lamps are interleaved.
const two_arms = "slots 1800\nstrip 0 1 4 5\nstrip 180 3 4 5"

// The rig allows turns of 20,000 to 100,000 microseconds, unless its lines give other speeds.
fn preview(rig_lines: Str, picture_text: Str, timings: Str, frames: Int, size: FrameSize) -> Image {
  hardware = rig_with(rig_lines)
  turns = motor.simulate(hardware, motor.parse(timings))
  draw(hardware, rings.of(hardware), dimmed_of(hardware, picture_text).slots, turns, frames, size)
}

// Shows a pixel that's mostly lit as #, the backdrop as a space, and anything else as a dot.
fn sketch(image: Image) -> List<Text> {
  gray = to_pixel(backdrop)
  image.rows.map(row => {
    row.chunks(3)
      .map(pixel => if pixel[0] > 188 { "#" } else if pixel == gray { " " } else { "." })
      .join("")
  })
}

test "frames show the turns in order, with the picture upright" {
  image = preview(two_arms, top_right, "40000 40000 10000 40000", 3, 8)
  expect image.width == 16 and image.rows.size == 16
  expect sketch(image)[..8] == [
    " ......  ...##. ",
    "............###.",
    "............####",
    "............####",
    "................",
    "................",
    "................",
    " ......  ...... ",
  ]
  expect sketch(image)[8..].all(row => row.ends_with("        "))
}

test "a flat color comes back as it was given, from the hub to the rim" {
  image = preview(two_arms, "color ff8040\ncircle 0 0 50", "40000 40000", 2, 41)
  for y in 0..41 {
    for x in 0..41 {
      if F64(x - 20).hypot(F64(y - 20)) > 19.0 { continue }
      expect image.rows[y][3 * x..3 * x + 3] == [0, 0, 0]

      // Each pixel spans enough slots for the dither to average out, to within rounding.
      for channel, expected in [0xff, 0x80, 0x40] {
        expect (Int(image.rows[y][3 * (41 + x) + channel]) - expected).abs() <= 1
      }
    }
  }
}

expect preview(two_arms, "circle 0 0 50", "40000", 1, 1).rows.size == 1

test "a dark color is the same beside white as beside black, with many slots" {
  image = preview(
    "slots 65535\nspeed 100 450\nstrip 0 1 2 5",
    "color {each("000000", "ffffff")}\ncircle 0 0 50\ncolor 101010\npolygon 0 0 0 50 -50 0",
    "200000 200000",
    2,
    21,
  )

  // These are in the top left quarter of the second frame.
  for at in 5..9 { expect image.rows[at][3 * (21 + at)] == 0x10 }
}

test "where two lamps overlap, there's a stripe with the light of both" {
  rig_lines = "slots 1800\narm 0 10 20\narm 180 11.5"
  image = preview(rig_lines, "color 808080\ncircle 0 0 50", "40000 40000", 2, 437)

  // A pixel is a tenth of a millimeter. Each lamp alone gives 7/8 of the gray, which is 78 in hex,
  // and from 10.5 to 11 mm they give twice that, which is a5. Dithering can add or take one.
  for (tenths, expected) in [(98, 0x78), (107, 0xa5), (117, 0x78)] {
    expect (Int(image.rows[218][3 * (437 + 218 + tenths)]) - expected).abs() <= 1
  }
}

test "a dead lamp's ring is black, and the others stay where they were" {
  dead = each(1, 2, 3)
  rig_lines = "slots 1800\narm 0 5 12 20\ndead {dead}"
  image = preview(rig_lines, "color 808080\ncircle 0 0 50", "40000 40000", 2, 109)

  // A pixel is 0.4 mm. Dithering can add or take one.
  for lamp, pixels in [12, 30, 50] {
    seen = Int(image.rows[54][3 * (109 + 54 + pixels)])
    expect if lamp + 1 == dead { seen == 0 } else { (seen - 0x80).abs() <= 1 }
  }
}
