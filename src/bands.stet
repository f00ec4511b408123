// Works out the band of the disk that each ring has to light.
//
// A lamp reaches half its width to each side of its ring. Where rings are closer than that, each
// answers only for the part that's nearest to it. Lengths are whole nanometers from the hub, so
// rounding never decides whether two lamps overlap.
import ./rig

pub const per_micrometer = 1000

// A band may reach beyond the largest radius, by half the largest width.
pub type Nanometers = Int where 0 <= it <= 2 * rig.max_micrometers * per_micrometer
pub type Length = Int where 0 <= it <= rig.max_micrometers * per_micrometer

pub data Band { inner: Nanometers, outer: Nanometers } where inner < outer

pub spec fn are_rising(radii: [Length]) -> Bool {
  every at in 1..radii.size { radii[at - 1] < radii[at] }
}

// How much of a ring's width its lamps light, and no others do.
spec fn lit_alone(radii: [Length], reach: Int, at: Int) -> Int {
  from = max(radii[at] - reach, if at > 0 { radii[at - 1] + reach } else { 0 })
  to = radii[at] + reach
  (if at + 1 < radii.size { min(to, radii[at + 1] - reach) } else { to }) - from
}

// A ring isn't given light for any area that it can't reach, or denied it for what only it can.
spec fn is_fair(band: Band, radii: [Length], reach: Int, at: Int) -> Bool {
  radii[at] - reach <= band.inner <= radii[at] <= band.outer <= radii[at] + reach
    and band.outer - band.inner >= lit_alone(radii, reach, at)
}

pub spec fn are_fair(bands: [Band], radii: [Length], reach: Int) -> Bool {
  bands.size == radii.size
    and (every at, band in bands { is_fair(band, radii, reach, at) })
    // No area is lit twice, and rings that overlap meet halfway.
    and every at in 1..bands.size {
      middle = (radii[at - 1] + radii[at]) / 2
      bands[at - 1].outer <= bands[at].inner
        and if radii[at] - radii[at - 1] < 2 * reach {
          bands[at - 1].outer == middle and bands[at].inner == middle
        }
    }
}

// Returns a band for each radius.
pub fn of(radii: [Length], reach: Length) -> List<Band> {
  proved require are_rising(radii) and reach > 0
  proved require every radius in radii { radius % per_micrometer == 0 }

  claim are_fair(result, radii, reach)

  var bands = List<Band>()
  for next in 1..radii.size + 1 {
    invariant next <= radii.size or bands.size == radii.size
    invariant are_fair(bands, radii[..bands.size], reach)
    invariant bands.size == 0
      or bands.size == radii.size
      or radii[bands.size] - radii[bands.size - 1] >= 2 * reach

    if next < radii.size and radii[next] - radii[next - 1] < 2 * reach { continue }
    bands.append(of_group(radii[bands.size..next], reach))
  }

  bands
}

// Where only dead lamps join two groups, the ends that face each other aren't rims, so they aren't
// cut back. `is_joined[at]` says whether lamps overlap all the way from that ring to the next.
pub fn fill_gaps(bands: [Band], radii: [Length], reach: Length, is_joined: [Bool]) -> List<Band> {
  proved require are_rising(radii) and are_fair(bands, radii, reach)
  proved require is_joined.size == radii.size - 1
  proved require every radius in radii { radius % per_micrometer == 0 }

  claim are_fair(result, radii, reach)
  claim every at in 1..radii.size {
    if is_joined[at - 1] {
      taken = min((radii[at] - radii[at - 1]) / 2, reach)
      result[at - 1].outer == radii[at - 1] + taken and result[at].inner == radii[at] - taken
    }
  }

  List.filled_by(radii.size, at => {
    radius = radii[at]
    Band {
      inner: if at > 0 and is_joined[at - 1] {
        radius - min((radius - radii[at - 1]) / 2, reach)
      } else {
        bands[at].inner
      },
      outer: if at < is_joined.size and is_joined[at] {
        radius + min((radii[at + 1] - radius) / 2, reach)
      } else {
        bands[at].outer
      },
    }
  })
}

// In a group of overlapping lamps, the two at the ends have no neighbor to share their far sides
// with. If they had to light all of that, they would be bright rims, and the rest would be dimmed
// to match. So their far sides are cut back until their bands are no wider than the group's
// average. But an end keeps as much as it alone lights, and the group keeps a lamp's width.
fn of_group(radii: [Length], reach: Length) -> List<Band> {
  proved require radii.size > 0 and reach > 0
  proved require every radius in radii { radius % per_micrometer == 0 }
  proved require every at in 1..radii.size { 0 < radii[at] - radii[at - 1] < 2 * reach }

  claim are_fair(result, radii, reach)
  claim result[0].inner == 0 or result[result.size - 1].outer - result[0].inner >= 2 * reach

  last = radii.size - 1
  (inner, outer) = (max(radii[0] - reach, 0), radii[last] + reach)
  average = (outer - inner) / radii.size
  spare = reach - (radii[last] - radii[0]) / 2
  List.filled_by(radii.size, at => {
    radius = radii[at]
    below = if at > 0 { (radius - radii[at - 1]) / 2 } else { reach }
    above = if at < last { (radii[at + 1] - radius) / 2 } else { reach }
    Band {
      inner: if at > 0 {
        radius - below
      } else {
        max(inner, radius - far_side(above, average, spare))
      },
      outer: if at < last {
        radius + above
      } else {
        min(outer, radius + far_side(below, average, spare))
      },
    }
  })
}

fn far_side(near_side: Int, average: Int, spare: Int) -> Int {
  max(average - near_side, max(near_side, spare))
}
