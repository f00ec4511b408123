// Works out how far to dim each lamp, so that the disk is evenly lit.
//
// A lamp spreads its light over the band that it sweeps, and near the hub that band is small. So a
// lamp's share of full brightness is in proportion to its band's area, and lamps that follow the
// same ring split its share. Dead lamps are on no ring. bands.stet has the rule for the bands.
import ./bands { Band }
import ./rig { Lamp, Micrometers, Rig }

pub type Share = F64 where 0.0 <= it <= 1.0

// `lamps` has positions in the rig's list.
pub data Ring { radius: Micrometers, band: Band, lamps: List<Size>, share: Share }
  where 1 <= lamps.size <= rig.max_lamps

// The band's area in square nanometers, divided by pi.
fn Ring.area(self) -> F64 {
  F64(@band.outer - @band.inner) * F64(@band.outer + @band.inner)
}

fn Ring.area_per_lamp(self) -> F64 { @area() / F64(@lamps.size) }

pub spec fn radii_of(rings: [Ring]) -> [Micrometers] { rings.map(ring => ring.radius) }

spec fn works_at(lamp: Lamp, radius: Int) -> Bool { not lamp.is_dead and lamp.radius == radius }

// Whether these positions are those of all the working lamps at one radius.
pub spec fn is_whole(lamps: [Lamp], positions: [Size]) -> Bool {
  every position in positions {
    position < lamps.size
      and every at, lamp in lamps { positions.has(at) == works_at(lamp, lamps[position].radius) }
  }
}

// Every band gets the same light for its area, and one ring runs at full brightness.
spec fn are_even(rings: [Ring]) -> Bool {
  any brightest in rings {
    brightest.share == 1.0 and every ring in rings { is_even(ring, brightest.area_per_lamp()) }
  }
}

// Whether a ring's lamps together light its band as one lamp at full brightness would light
// `unit_area`, to within rounding.
spec fn is_even(ring: Ring, unit_area: F64) -> Bool {
  opaque
  area = F64(ring.band.outer - ring.band.inner) * F64(ring.band.outer + ring.band.inner)
  (ring.share * F64(ring.lamps.size) * unit_area / area - 1.0).abs() <= 1e-12
}

// Returns the rings from the hub outward.
pub fn of(hardware: Rig) -> List<Ring> {
  // Every working lamp is on one ring, with all the others at its radius.
  claim every ring in result {
    is_whole(hardware.lamps, ring.lamps)
      and ring.lamps.size == hardware.lamps.count(lamp => works_at(lamp, ring.radius))
      and ring.radius == hardware.lamps[ring.lamps[0]].radius
  }

  claim rig.are_rising(radii_of(result))
  claim every lamp in 0..hardware.lamps.size {
    hardware.lamps[lamp].is_dead or any ring in result { ring.lamps.has(Size(lamp)) }
  }

  claim bands.keep_rules(result.map(ring => ring.band), hardware, radii_of(result))
  claim are_even(result)

  by_ring = lamps_by_ring(hardware.lamps)
  radii = by_ring.map(positions => hardware.lamps[positions[0]].radius)
  ring_bands = bands.of(hardware, radii)
  unshared = List.filled_by(by_ring.size, at => {
    Ring { radius: radii[at], band: ring_bands[at], lamps: by_ring[at], share: 0.0 }
  })

  shared = with_shares(unshared)
  prove every at, positions in by_ring { shared[at].lamps == positions }
  prove radii_of(shared) == radii
  shared
}

// Returns the positions of each ring's lamps, from the hub outward.
fn lamps_by_ring(lamps: [Lamp]) -> List<List<Size>> {
  claim every positions in result { positions.size > 0 and is_whole(lamps, positions) }
  claim every positions in result {
    positions.size == lamps.count(lamp => works_at(lamp, lamps[positions[0]].radius))
  }

  claim rig.are_rising(result.map(positions => lamps[positions[0]].radius))
  claim every lamp in 0..lamps.size {
    lamps[lamp].is_dead or any positions in result { positions.has(Size(lamp)) }
  }

  working = List.filled_by(lamps.size, at => Size(at)).filter(at => not lamps[at].is_dead)
  var by_ring = working.group_by(at => lamps[at].radius).values()
  by_ring.sort_by_int(positions => lamps[positions[0]].radius)
  prove every at in 1..by_ring.size {
    lamps[by_ring[at - 1][0]].radius < lamps[by_ring[at][0]].radius
  }

  by_ring
}

fn with_shares(rings: [Ring]) -> List<Ring> {
  proved require rings.size > 0

  claim result.size == rings.size and are_even(result)
  claim every at, ring in rings {
    result[at].radius == ring.radius
      and result[at].band == ring.band
      and result[at].lamps == ring.lamps
  }

  largest = largest_area_per_lamp(rings)
  prove every ring in rings { 1e-6 <= ring.area_per_lamp() <= 1e25 }
  shared = rings.map(ring => ring.with_share(largest))
  spec brightest = rings.find_where(ring => ring.area_per_lamp() == largest) else 0
  prove rings[brightest].area_per_lamp() == largest
  prove shared[brightest].share == 1.0 and identical(shared[brightest].area_per_lamp(), largest)
  shared
}

// The lamps with this much to light run at full brightness.
pub fn largest_area_per_lamp(rings: [Ring]) -> F64 {
  claim every ring in rings { ring.area_per_lamp() <= result }
  claim rings.is_empty() or any ring in rings { ring.area_per_lamp() == result }

  var largest = 0.0
  for at, ring in rings {
    invariant every passed in rings[..at] { passed.area_per_lamp() <= largest }
    invariant if at == 0 {
      largest == 0.0
    } else {
      any passed in rings[..at] { passed.area_per_lamp() == largest }
    }

    proof area_is_in_range(ring)
    largest = max(largest, ring.area_per_lamp())
  }

  largest
}

proof fn area_is_in_range(ring: Ring) {
  claim 0.5 <= ring.area() <= 1e24
  claim 1e-6 <= ring.area_per_lamp() <= 1e25
}

fn Ring.with_share(self, largest: F64) -> Ring {
  proved require @area_per_lamp() <= largest <= 1e25

  claim result.radius == @radius and result.band == @band and result.lamps == @lamps
  claim is_even(result, largest)
  claim if @area_per_lamp() == largest { result.share == 1.0 }

  Ring { ..self, share: @area_per_lamp() / largest }
}
