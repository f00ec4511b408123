import ./helpers { rings_with }

// The radius of each row from -2 to 6, in millimeters, or a dash if it has no ring.
fn radii(lamps: Str, side: Side, inner: Micrometers, outer: Micrometers) -> Text {
  lamp_rings = rings_with("{lamps}\nlamp-width 1")
  rows = between(lamp_rings, 1000, side, inner, outer)
  List
    .filled_by(9, at => {
      if rows.radius(at - 2) is some(radius) { "{rig.millimeters(radius)}" } else { "-" }
    })
    .join(" ")
}

const two_arms = "strip 0 50 10 8\nstrip 180 55 10 8"
const one_arm = "strip 0 70 7 9"

test "rows go to the nearest ring of any arm, with halves toward the top" {
  expect radii(two_arms, :over, 67_500, 112_500) == "55 65 70 80 85 95 100 110 115"
  expect radii(two_arms, :under, 60_000, 105_000) == "120 110 105 95 90 80 75 65 60"
}

test "rows count rings, however those are spaced, and lamps at one radius are one ring" {
  expect radii("arm 0 0 1 2 3 50 51 90\narm 90 90 2", :over, 0, 500_000) == "- - 0 1 2 3 50 51 90"
}

test "a tail has no ring beyond the first or the last" {
  expect radii(one_arm, :over, 77_000, 119_000) == "- 70 77 84 91 98 105 112 119"
  expect radii(one_arm, :under, 77_000, 119_000) == "- 126 119 112 105 98 91 84 77"
}

test "capitals need seven rings, once their ends have moved" {
  expect radii(one_arm, :over, 87_499, 122_500) == "70 77 84 91 98 105 112 119 126"
  expect radii(one_arm, :over, 87_500, 126_000) fails :too_few_rings(6, 91_000, 126_000)
  expect radii(one_arm, :over, 84_000, 122_499) fails :too_few_rings(6, 84_000, 119_000)
  expect radii("arm 0 5", :under, 0, 9000) fails :too_few_rings(1, 5000, 5000)
  expect radii(one_arm, each(Side.all), 126_000, 84_000) fails :reversed
}

// These lamps are 1 mm wide.
test "the capitals' rows have to be a quarter of a lamp's width apart" {
  expect radii("arm 0 1 2 3 4 5 6 6.25", :over, 0, 9000) == "- - 1 2 3 4 5 6 6.25"
  expect radii("arm 0 1 2 3 4 5 6 6.249", each(Side.all), 0, 9000) fails :too_close(6000, 6249)
  expect radii("arm 0 1 1.249 3 4 5 6 7", each(Side.all), 0, 9000) fails :too_close(1000, 1249)
}

test "rings may be closer than that if one has no row, has a tail's or is dead" {
  // Of eight rings, words over the hub skip the fourth, and words under it skip the fifth.
  expect radii("arm 0 1 2 3 3.1 5 6 7 8", :over, 0, 9000) == "- - 1 2 3 5 6 7 8"
  expect radii("arm 0 1 2 3 3.1 5 6 7 8", :under, 0, 9000) fails :too_close(3000, 3100)
  expect radii("arm 0 0.8 0.9 1 2 3 4 5 6 7", :over, 1000, 9000) == "0.8 0.9 1 2 3 4 5 6 7"
  expect radii("arm 0 1 1.1 2 3 4 5 6 7\ndead 2", :under, 0, 9000) == "- - 7 6 5 4 3 2 1"
}
