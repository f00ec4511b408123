// Works out the band of the disk that each ring has to light.
//
// A ring is the working lamps at one radius, and they reach half a lamp's width to each side of it.
// A chain is a series of lamps, dead or not, in which each overlaps the next. A cluster is a series
// of rings in which each overlaps the next, so dead lamps can break one chain into several
// clusters.
//
// Each edge of a band is one of two kinds:
// - If it faces another ring of its chain, it's as far as the ring reaches, up to halfway there.
// - Otherwise it's at the end of a chain, and `with_ends_cut_back` says where.
//
// Lengths are whole nanometers from the hub, so halving one of the rig's never rounds it.
import ./rig { Micrometers, Rig }

const per_micrometer = 1000

// A band may reach beyond the largest radius, by half the largest width.
pub type Nanometers = Int where 0 <= it <= 2 * rig.max_micrometers * per_micrometer

// One of the rig's lengths, which is a whole number of micrometers.
type Length = Int where 0 <= it <= rig.max_micrometers * per_micrometer and it % per_micrometer == 0
type Reach = Int where 0 < it <= rig.max_micrometers * per_micrometer / 2

pub data Band { inner: Nanometers, outer: Nanometers } where inner < outer

fn nanometers(length: Micrometers) -> Length { length * per_micrometer }

fn reach_of(hardware: Rig) -> Reach { nanometers(hardware.lamp_width) / 2 }

// Lamps that only touch don't overlap.
fn overlap(below: Length, above: Length, reach: Reach) -> Bool { above - below < 2 * reach }

// Returns all that a lamp at this radius lights. Where lamps overlap, that's more than its band.
pub fn swept(hardware: Rig, radius: Micrometers) -> Band {
  within_reach(nanometers(radius), nanometers(radius), reach_of(hardware))
}

fn within_reach(innermost: Length, outermost: Length, reach: Reach) -> Band {
  Band { inner: max(innermost - reach, 0), outer: outermost + reach }
}

// Returns a band for each of the rig's rings, given their radii.
pub fn of(hardware: Rig, ring_radii: [Micrometers]) -> List<Band> {
  proved require ring_radii.size > 0 and rig.are_rising(ring_radii)
  proved require every radius in ring_radii {
    any lamp in hardware.lamps { lamp.radius == radius }
  }

  claim keep_rules(result, hardware, ring_radii)

  radii = ring_radii.map(nanometers)
  reach = reach_of(hardware)
  is_chained = chained_to_next(hardware, radii)

  // Rings that overlap are in one chain, so the end of a chain is also the end of a cluster.
  prove every at in 1..radii.size {
    if radii[at] - radii[at - 1] < 2 * reach { is_one_chain(hardware, radii[at - 1], radii[at]) }
  }

  List.filled_by(radii.size, at => {
    radius = radii[at]
    Band {
      inner: if at > 0 and is_chained[at - 1] {
        radius - facing_side(radius - radii[at - 1], reach)
      } else {
        with_ends_cut_back(cluster_of(radii, at, reach), reach).inner
      },
      outer: if at + 1 < radii.size and is_chained[at] {
        radius + facing_side(radii[at + 1] - radius, reach)
      } else {
        with_ends_cut_back(cluster_of(radii, at, reach), reach).outer
      },
    }
  })
}

// How much a ring takes of the gap between it and the next ring of its chain.
fn facing_side(gap: Int, reach: Reach) -> Int { min(gap / 2, reach) }

// Returns whether each of these rings, but the last, is in one chain with the next.
fn chained_to_next(hardware: Rig, radii: [Length]) -> List<Bool> {
  proved require radii.size > 0

  claim result.size == radii.size - 1
  claim every at, is_chained in result {
    if is_one_chain(hardware, radii[at], radii[at + 1]) { is_chained }
  }

  reach = reach_of(hardware)
  lamps = hardware.lamps.map(lamp => nanometers(lamp.radius)).sorted()
  prove every radius in lamps {
    any lamp in hardware.lamps { nanometers(lamp.radius) == radius }
  }

  places = radii.map(radius => lamps.partition_point(other => other < radius))
  List.filled_by(radii.size - 1, ring => {
    every at in places[ring]..places[ring + 1] { overlap(lamps[at], lamps[at + 1], reach) }
  })
}

// Returns the radii of the cluster that has the ring at this position.
fn cluster_of(radii: [Length], at: Size, reach: Reach) -> [Length] {
  proved require at < radii.size

  claim any first in 0..at + 1 {
    any last in at..radii.size {
      result == radii[first..last + 1] and is_cluster(radii, reach, first, last)
    }
  }

  var first = at, last = at
  while first > 0 and overlap(radii[first - 1], radii[first], reach) { first -= 1 }
  while last + 1 < radii.size and overlap(radii[last], radii[last + 1], reach) { last += 1 }
  radii[first..last + 1]
}

// The ring at the end of a chain has no neighbor to share its far side with. If it had to light all
// of that, it would be a bright rim, and the rest would be dimmed to match. So its far side is cut
// back until its band is no wider than its cluster's average. But that side is never narrower than
// the near one, so the ring keeps as much as it alone lights, and the cluster keeps a lamp's width.
//
// Returns the part of the disk that's left to the whole cluster if both its ends are cut back.
fn with_ends_cut_back(cluster: [Length], reach: Reach) -> Band {
  proved require cluster.size > 0
  proved require every at in 1..cluster.size { 0 < cluster[at] - cluster[at - 1] < 2 * reach }

  claim result.inner == 0 or result.outer - result.inner >= 2 * reach

  // An end's far side is within its reach, and no narrower than its near side, unless the hub is in
  // the way.
  spec size = cluster.size
  spec first_near = if size > 1 { (cluster[1] - cluster[0]) / 2 } else { reach }
  spec last_near = if size > 1 { (cluster[size - 1] - cluster[size - 2]) / 2 } else { reach }
  claim cluster[0] - reach <= result.inner <= max(cluster[0] - first_near, 0)
  claim last_near <= result.outer - cluster[size - 1] <= reach

  last = cluster.size - 1
  uncut = within_reach(cluster[0], cluster[last], reach)
  if last == 0 { return uncut }

  average = (uncut.outer - uncut.inner) / cluster.size
  least = reach - (cluster[last] - cluster[0]) / 2
  inward = far_side(facing_side(cluster[1] - cluster[0], reach), average, least)
  outward = far_side(facing_side(cluster[last] - cluster[last - 1], reach), average, least)
  Band {
    inner: max(uncut.inner, cluster[0] - inward),
    outer: min(uncut.outer, cluster[last] + outward),
  }
}

fn far_side(near_side: Int, average: Int, least: Int) -> Int {
  max(average - near_side, max(near_side, least))
}

// The rest says what's claimed of the bands, and uses none of the functions above.
pub spec fn keep_rules(bands: [Band], hardware: Rig, ring_radii: [Micrometers]) -> Bool {
  radii = ring_radii.map(radius => radius * per_micrometer)
  reach = hardware.lamp_width * per_micrometer / 2
  are_fair(bands, radii, reach)
    // Inside a chain, each ring takes all that it can reach, up to halfway to the next.
    and every at in 1..bands.size {
      if is_one_chain(hardware, radii[at - 1], radii[at]) {
        taken = min((radii[at] - radii[at - 1]) / 2, reach)
        bands[at - 1].outer == radii[at - 1] + taken and bands[at].inner == radii[at] - taken
      }
    }
}

// Whether lamps overlap all the way from one radius out to another, counting the dead ones.
spec fn is_one_chain(hardware: Rig, from: Int, to: Int) -> Bool {
  every lamp in hardware.lamps {
    if from <= lamp.radius * per_micrometer < to {
      any next in hardware.lamps { 0 < next.radius - lamp.radius < hardware.lamp_width }
    }
  }
}

// Whether the rings from one position to another overlap in turn, and no others overlap them.
spec fn is_cluster(radii: [Length], reach: Int, first: Int, last: Int) -> Bool {
  (first == 0 or radii[first] - radii[first - 1] >= 2 * reach)
    and (last + 1 == radii.size or radii[last + 1] - radii[last] >= 2 * reach)
    and every at in first..last { radii[at + 1] - radii[at] < 2 * reach }
}

spec fn are_fair(bands: [Band], radii: [Int], reach: Int) -> Bool {
  bands.size == radii.size
    and (every at, band in bands { is_fair(band, radii, reach, at) })
    // No area is lit twice, and rings that overlap meet halfway.
    and every at in 1..bands.size {
      middle = (radii[at - 1] + radii[at]) / 2
      bands[at - 1].outer <= bands[at].inner
        and if radii[at] - radii[at - 1] < 2 * reach {
          bands[at - 1].outer == middle and bands[at].inner == middle
        }
    }
}

// A ring isn't given light for any area that it can't reach, or denied it for what only it can.
spec fn is_fair(band: Band, radii: [Int], reach: Int, at: Int) -> Bool {
  radii[at] - reach <= band.inner <= radii[at] <= band.outer <= radii[at] + reach
    and band.outer - band.inner >= lit_alone(radii, reach, at)
}

// How much of a ring's width its lamps light, and no others do.
spec fn lit_alone(radii: [Int], reach: Int, at: Int) -> Int {
  from = max(radii[at] - reach, if at > 0 { radii[at - 1] + reach } else { 0 })
  to = radii[at] + reach
  (if at + 1 < radii.size { min(to, radii[at + 1] - reach) } else { to }) - from
}
