import ./helpers { rings_with }
import ./source

// The band's edges, in millimeters.
fn Ring.inner(self) -> F64 { F64(@band.inner) / 1e6 }
fn Ring.outer(self) -> F64 { F64(@band.outer) / 1e6 }

fn percentages(lamps: Str) -> List<Int> {
  rings_with(lamps).map(ring => (100.0 * ring.share).round().to_int() else panic("NaN"))
}

test "a lamp's share is in proportion to its radius, however far apart the lamps are" {
  expect percentages("arm 0 40 10 12 20") == [25, 30, 50, 100]
}

test "lamps on the same ring split its share" {
  expect percentages("arm 0 10 20\narm 180 10") == [25, 100]
  expect rings_with("arm 0 10 20\narm 180 10").map(ring => ring.lamps) == [[0, 2], [1]]
}

test "lamps that overlap split the band between them" {
  expect rings_with("arm 0 10 12 20\narm 180 11 13 20.5").map(ring => (ring.inner(), ring.outer()))
    == [(9.25, 10.5), (10.5, 11.5), (11.5, 12.5), (12.5, 13.75), (19.0, 20.25), (20.25, 21.5)]
}

test "the outermost of many overlapping lamps doesn't outshine the rest" {
  expect percentages("strip 0 0.1 0.1 1000")[998..] == [99, 100]
}

test "a lamp on the hub is dim, but not dark" { expect percentages("arm 0 0 5") == [5, 100] }

test "a dead lamp is on no ring, and has no say in how bright the others are" {
  expect percentages("arm 0 25 50 100\ndead 2") == [25, 100]
  expect percentages("arm 0 25 50 100\ndead 3") == [50, 100]
  expect rings_with("arm 0 10 20\narm 180 10 30\ndead 1 4").map(ring => ring.lamps) == [[2], [1]]
}

test "a lamp whose twin has died lights their ring alone" {
  expect percentages("arm 0 10 40\narm 180 10 40") == [25, 100]
  expect percentages("arm 0 10 40\narm 180 10 40\ndead 1") == [50, 100]
  expect percentages("arm 0 10 40\narm 180 10 40\ndead 2") == [13, 100]
}

test "lamps that overlap a dead one take over its band" {
  expect rings_with("strip 0 10 1 5\ndead 3").map(ring => (ring.inner(), ring.outer()))
    == [(9.0, 10.5), (10.5, 12.0), (12.0, 13.5), (13.5, 15.0)]
}

test "every band gets the same light for its area" (first: u8, others: List<u8>) {
  expect_even(first, others)
}

test "a tiny share is still exact" { expect_even(183, List.filled(3591, u8(0))) }

fn expect_even(first: u8, others: [u8]) {
  radii = others.map(radius => source.show_thousandths(Int(radius) * 100)).join(" ")
  rings = rings_with("arm 0 {first} {radii}")
  expect rings.any(ring => ring.share == 1.0)

  densities = rings.map(ring => {
    ring.share * F64(ring.lamps.size) / (ring.outer() * ring.outer() - ring.inner() * ring.inner())
  })

  expect densities.all(density => (density / densities[0]).is_near(1.0, 1e-3))
  for at in 1..rings.size { expect rings[at - 1].outer() <= rings[at].inner() }
}

// The rest use a model that knows nothing of bands: each lamp spreads its light evenly over all
// that its width sweeps. The lamps are 2 mm wide, and these radii are in hundredths of a
// millimeter.
fn swept_by_both(one: Int, other: Int) -> F64 {
  (inner, outer) = (max(max(one, other) - 100, 0), min(one, other) + 100)
  if inner < outer { F64(outer * outer - inner * inner) } else { 0.0 }
}

// Returns the average brightness of what each lamp sweeps, with its neighbors' light added. A last
// lamp, far from the rest, says what 1 is.
fn brightness(radii: [Int]) -> List<F64> {
  all = radii + [100_000]
  rings = rings_with("arm 0 {all.map(radius => source.show_thousandths(10 * radius)).join(" ")}")
  var densities = List.filled(all.size, 0.0)
  for ring in rings {
    for lamp in ring.lamps {
      densities[lamp] = ring.share / swept_by_both(all[lamp], all[lamp])
    }
  }

  radii.map(radius => {
    var light = 0.0
    for lamp, other in all { light += densities[lamp] * swept_by_both(radius, other) }
    light / swept_by_both(radius, radius) / densities[radii.size]
  })
}

fn spaced(first: Int, gaps: [Int]) -> List<Int> {
  var radii: List<Int> = [first]
  for gap in gaps { radii.push(radii[radii.size - 1] + gap) }
  radii
}

fn is_even(brightnesses: [F64], tolerance: F64) -> Bool {
  brightnesses.all(seen => (seen - 1.0).abs() <= tolerance)
}

table Spacing     | gap: Int {
  same_ring       | 0
  hair            | 1
  close           | 10
  half            | 100
  barely_overlaps | 199
  touches         | 200
  apart           | 333
}

type Spacings = List<Spacing> where it.size <= 40

test "lamps that don't overlap are equally bright" (first: u8, spacings: Spacings) {
  gaps = spacings.map(spacing => spacing.gap).filter(gap => gap == 0 or gap >= 200)
  expect is_even(brightness(spaced(first, gaps)), 1e-9)
}

test "a strip that begins on the hub is even to its rim" {
  expect is_even(brightness(each([0, 200], [0, 200, 400])), 1e-9)
}

test "lamps at almost one radius are as bright as if they were at one" {
  expect is_even(brightness(spaced(2000, List.filled(9, 1))), 0.03)
}

test "a lamp that barely overlaps a crowd isn't dimmed with it" {
  expect is_even(brightness(spaced(1000, List.filled(10, 10) + [199])).last_items(1), 0.01)
}

test "a strip of overlapping lamps is even, away from its ends" (first: u8) {
  pitch = each(5, 50, 70, 100, 150, 199)
  radii = spaced(first, List.filled(1500 / pitch, pitch))
  for at, seen in brightness(radii) {
    if radii[0] + 400 <= radii[at] <= radii[radii.size - 1] - 200 {
      // Where the pitch doesn't divide the width, the overlaps are stripes that no share can
      // remove.
      expect is_even([seen], if 200 % pitch == 0 { 1e-9 } else { 0.15 })
    }
  }
}

// The light of a crowd fades over a lamp's width at its edge, so a lamp there has about half.
test "however lamps overlap, none is far from even" (first: u8, spacings: Spacings) {
  radii = spaced(first, spacings.map(spacing => spacing.gap))
  expect brightness(radii).all(seen => 0.4 <= seen <= 1.3)
}

type Strip = List<(Spacing, Bool)> where it.size <= 40

test "only the bands that face a gap in a chain differ from those with the dead lamps taken out" (
  first: u8,
  others: Strip,
  first_working: u8,
) {
  radii = spaced(first, others.map(((spacing, _)) => spacing.gap))
  var whole = "", without_dead = ""
  for at, radius in reverse radii {
    line = "arm 0 {source.show_thousandths(10 * radius)}\n"
    whole.add(line)
    if at != first_working % radii.size and (at == 0 or others[at - 1].1) {
      whole.add("dead {radii.size - at}\n")
    } else {
      without_dead.add(line)
    }
  }

  var expected = rings_with(without_dead).map(ring => (ring.radius / 10, ring.band))
  for at in 1..expected.size {
    (below, above) = (expected[at - 1].0, expected[at].0)
    if every place in below..above { radii.any(radius => (radius - place).abs() < 100) } {
      halfway = 5000 * (below + above)
      expected[at - 1].1.outer = min(10_000 * (below + 100), halfway)
      expected[at].1.inner = max(10_000 * (above - 100), halfway)
    }
  }

  expect rings_with(whole).map(ring => (ring.radius / 10, ring.band)) == expected
}

test "a strip is even beside its dead lamps, as far as their neighbors reach" {
  (pitch, dead) = (each(50, 70, 100, 140, 199), each("15", "15 16", "15 16 17 18", "15 17"))
  rings = rings_with("strip 0 20 {source.show_thousandths(10 * pitch)} 40\ndead {dead}")

  // Between the first lamp and the last, all that any lamp sweeps is in the band of one.
  for step in 0..39 * pitch {
    place = 20.005 + F64(step) / 100.0
    is_swept = rings.any(ring => (rig.millimeters(ring.radius) - place).abs() < 1.0)
    expect rings.count(ring => ring.inner() <= place < ring.outer()) == Int(is_swept)
  }
}
