import ./helpers { cells_of, cells_on, rig_with, rings_with, top_right }

// One lamp's red light in each slot.
fn percentages(slots: [List<Cell>], lamp: Int) -> List<Int> {
  slots.map(cells => (100 * Int(cells[lamp].color.red) + full_light / 2) / full_light)
}

test "a lamp is lit while it's over the shape" {
  slots = cells_of(rig_with("slots 4\narm 0 20\narm 90 10\narm 45 40"), top_right)
  expect percentages(slots, 0) == [50, 0, 0, 0]
  expect percentages(slots, 1) == [0, 0, 0, 25]
  expect percentages(slots, 2) == [50, 0, 0, 50]
}

test "turning the other way doesn't mirror the picture" {
  slots = cells_of(rig_with("slots 4\nturns counterclockwise\narm 0 20\narm 90 10"), top_right)
  expect percentages(slots, 0) == [0, 0, 0, 100]
  expect percentages(slots, 1) == [50, 0, 0, 0]
}

test "with an odd number of slots, an opposite arm is half a slot out of step" {
  slots = cells_of(rig_with("slots 3\narm 0 20\narm 180 20"), top_right)
  expect percentages(slots, 0) == [75, 0, 0]
  expect percentages(slots, 1) == [0, 50, 25]
}

test "shapes that meet or overlap at the starting angle light it just once" {
  halves = "polygon 0 -50 0 50 50 50 50 -50\npolygon 0 -50 0 50 -50 50 -50 -50"
  picture_text = each(halves, "{halves}\ncircle 0 20 5", "circle 0 1 30")
  slots = cells_of(rig_with("slots {each(1, 7, 64)}\narm {each(0, 1, 359)} 20"), picture_text)
  expect slots.all(cells => cells[0].color == color.white)
}

test "a dead lamp keeps its place and is dark, and the one opposite it goes on painting" {
  slots = cells_of(rig_with("slots 4\narm 0 20 10\narm 180 20\ndead 1"), top_right)
  expect percentages(slots, 0) == [0, 0, 0, 0]
  expect percentages(slots, 1) == [50, 0, 0, 0]
  expect percentages(slots, 2) == [0, 0, 100, 0]
}

type Coordinate = Int where -30 <= it <= 30
type Degrees = Int where -180 <= it <= 180
type FewSlots = Int where 1 <= it <= 24

test "opposite arms have the same cells, half a turn apart" (
  half: FewSlots,
  angle: Degrees,
  direction: Direction,
  x: Coordinate,
  y: Coordinate,
) {
  arms = "arm {angle} 0 5 20\narm {angle + 180} 20 5 0"
  hardware = rig_with("slots {2 * half}\nturns {direction.name}\n{arms}")
  slots = cells_of(hardware, "color 4080ff\ncircle {x} {y} 17\ncolor ff0000\ntext 3 {y} {x} 30 R")

  for at, cells in slots { expect cells == slots[(at + half) % slots.size].reversed() }
}

test "each slot has the average of what its lamp passes" (
  count: FewSlots,
  angle: Degrees,
  direction: Direction,
  x: Coordinate,
  y: Coordinate,
) {
  hardware = rig_with("slots {count}\nturns {direction.name}\narm {angle} 20")
  slots = cells_of(hardware, "circle {x} {y} 17.5")
  for slot, percentage in percentages(slots, 0) {
    var inside = 0
    for sample in 0..100 {
      travel = (F64(slot) + (F64(sample) + 0.5) / 100.0) / F64(count) * 360.0
      radians = (F64(angle) + if direction is :clockwise { travel } else { -travel }).to_radians()
      inside += Int((20.0 * radians.sin() - F64(x)).hypot(20.0 * radians.cos() - F64(y)) < 17.5)
    }

    // Sampling can be out by half a sample at each of the arc's two ends.
    expect (percentage - inside).abs() <= 1
  }
}

type Radius = Int where 0 <= it <= 8
type Lamps = List<(Degrees, Radius, Bool)> where it.size <= 8

test "but for their shares, working lamps paint as they would with the dead ones taken out" (
  others: Lamps,
  count: FewSlots,
  x: Coordinate,
) {
  // The last lamp always works.
  lamps = others + [(0, 5, false)]
  var whole = "slots {count}\n", without_dead = "slots {count}\n"
  for at, (angle, radius, is_dead) in lamps {
    line = "arm {angle} {radius}\n"
    whole.add(line)
    if is_dead { whole.add("dead {at + 1}\n") } else { without_dead.add(line) }
  }

  picture_text = "circle 0 0 99\ncolor 4080ff\ncircle {x} 3 17"
  shares = rings_with(whole).map(ring => ring.share)
  var lamp_rings = rings_with(without_dead)
  for at, share in shares { lamp_rings[at].share = share }
  expected = cells_on(rig_with(without_dead), lamp_rings, picture_text)
  for slot, cells in cells_of(rig_with(whole), picture_text) {
    var working = List<Cell>()
    for at, (_, _, is_dead) in lamps {
      if is_dead { expect cells[at] == unlit } else { working.push(cells[at]) }
    }

    expect working == expected[slot]
  }
}
