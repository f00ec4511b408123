import ./source

fn rings_for(lamps: Str) -> List<Ring> {
  of(rig.parse("slots 8\nlamp-width 2\nspeed 1 9\nchannel-current 1\ncurrent-limit 1\n{lamps}"))
}

fn percentages(lamps: Str) -> List<Int> {
  rings_for(lamps).map(ring => (100.0 * ring.share).round().to_int() else panic("NaN"))
}

test "a lamp's share is in proportion to its radius, however far apart the lamps are" {
  expect percentages("arm 0 40 10 12 20") == [25, 30, 50, 100]
}

test "lamps on the same ring split its share" {
  expect percentages("arm 0 10 20\narm 180 10") == [25, 100]
  expect rings_for("arm 0 10 20\narm 180 10").map(ring => ring.lamps) == [[0, 2], [1]]
}

test "lamps that overlap split the band between them" {
  expect rings_for("arm 0 10 12 20\narm 180 11 13 20.5").map(ring => (ring.inner, ring.outer))
    == [(9.25, 10.5), (10.5, 11.5), (11.5, 12.5), (12.5, 13.75), (19.0, 20.25), (20.25, 21.5)]
}

test "the outermost of many overlapping lamps doesn't outshine the rest" {
  expect percentages("strip 0 0.1 0.1 1000")[998..] == [99, 100]
}

test "a lamp on the hub is dim, but not dark" { expect percentages("arm 0 0 5") == [5, 100] }

test "every band gets the same light for its area" (first: u8, others: List<u8>) {
  expect_even(first, others)
}

test "a tiny share is still exact" { expect_even(183, List.filled(3591, u8(0))) }

fn expect_even(first: u8, others: [u8]) {
  radii = others.map(radius => source.show_thousandths(Int(radius) * 100)).join(" ")
  rings = rings_for("arm 0 {first} {radii}")
  expect rings.any(ring => ring.share == 1.0)

  densities = rings.map(ring => {
    ring.share * F64(ring.lamps.size) / (ring.outer * ring.outer - ring.inner * ring.inner)
  })

  expect densities.all(density => (density / densities[0]).is_near(1.0, 1e-3))
  for at in 1..rings.size { expect rings[at - 1].outer <= rings[at].inner }
}
