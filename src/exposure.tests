import ./helpers { dimmed_of, rig_with, top_right }

// The rig allows turns of 20,000 to 100,000 microseconds. The first turn, which is dark, is left
// out.
fn expose(rig_lines: Str, picture_text: Str, timings: Str) -> List<Trail> {
  hardware = rig_with(rig_lines)
  turns = motor.simulate(hardware, motor.parse(timings))
  trails(hardware, rings.of(hardware), dimmed_of(hardware, picture_text).slots, turns[1..], 360)
}

// The percentage of full red between two angles in degrees.
fn Trail.percent(self, from: Int, to: Int) -> Int {
  (100.0 * @average(F64(from) / 360.0, F64(to) / 360.0).red).round().to_int() else panic("NaN")
}

test "any arm paints the picture upright, at any steady speed and either way around" {
  lamps = each("arm 0 20", "arm 180 20", "arm 30 20", "arm 0 20\narm 180 20")
  time = each(20_000, 77_777)
  rig_lines = "slots 36\nturns {each(rig.Direction.all).name}\n{lamps}"
  trail = expose(rig_lines, top_right, "{time} {time}")[0]
  expect trail.percent(0, 90) == 100 and trail.percent(90, 360) == 0
  expect trail.percent(-30, 10) == 25 and trail.percent(350, 370) == 50
}

test "white is equally bright from the hub to the rim, and rings that overlap share it" {
  lamps = "arm 0 0 2 4 10 11 30\narm 180 4 10.5 31"
  seen = expose("slots 360\n{lamps}", "circle 0 0 50", "40000 40000")

  // The ring at 10 mm has the light for a band from 9.25 to 10.25, and spreads it from 9 to 11.
  expect seen.map(trail => trail.percent(0, 360)) == [100, 100, 100, 49, 25, 51, 74, 76]
}

test "with one bit, the dimmed rings are still even" {
  for trail in expose("slots 360\nbits 1\narm 0 5 10 15 40", "circle 0 0 50", "40000 40000") {
    expect trail.percent(0, 360) == 100
    for from in -30..330 by 30 { expect 85 <= trail.percent(from, from + 64) <= 115 }
  }
}

test "a turn that's slower than expected squeezes the picture" {
  trail = expose("slots 36\narm 0 20", top_right, "40000 50000")[0]
  expect trail.percent(0, 72) == 100 and trail.percent(72, 288) == 0
}

test "a wandering motor leaves no dark or bright seam" {
  timings = "40000 41000 43000 42000 39000 38000 40000"
  trail = expose("slots 36\narm 0 20", "circle 0 20 19", timings)[0]
  for from in -20..20 { expect trail.percent(from, from + 1) == 100 }
}

test "turns that follow a speed outside the range add no light" {
  expect expose("slots 36\narm 0 20", top_right, "19999 100001 40000")[0].percent(0, 360) == 0
  expect expose("slots 36\narm 0 20", top_right, "19999 40000 40000")[0].percent(0, 90) == 50
}

type ManySlots = Int where 1000 <= it <= 10_000
type Degrees = Int where 1 <= it <= 178

test "the light in one part of a ring doesn't depend on the rest of it" (
  slots: ManySlots,
  reds: [u8; 2],
  from: Degrees,
) {
  (left, right) = (Int(reds[0]).hex(2), Int(reds[1]).hex(2))
  left_half = "color {left}0000\npolygon 0 -50 0 50 -50 50 -50 -50"
  (alone, beside) = (left_half, "color {right}0000\ncircle 0 0 50\n{left_half}")
  seen = [alone, beside].map(picture_text => {
    trail = expose("slots {slots}\narm 0 20", picture_text, "40000 40000")[0]
    trail.average(F64(180 + from) / 360.0, F64(181 + from) / 360.0).red
  })

  // The smallest step that a preview can show is 3e-4.
  expect (seen[0] - seen[1]).abs() < 1e-6
}
