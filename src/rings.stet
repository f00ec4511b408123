// Works out how far to dim each lamp, so that the disk is evenly lit.
//
// A lamp spreads its light over the band that it sweeps, and near the hub that band is small. So a
// lamp's share of full brightness is in proportion to its band's area, and lamps that follow the
// same ring split its share.
import ./bands { Band }
import ./rig { Lamp, Micrometers, Rig }

pub type Share = F64 where 0.0 <= it <= 1.0

// `lamps` has positions in the rig's list.
pub data Ring { radius: Micrometers, band: Band, lamps: List<Size>, share: Share }

// The band's edges, in millimeters.
pub fn Ring.inner(self) -> F64 { F64(@band.inner) / 1e6 }
pub fn Ring.outer(self) -> F64 { F64(@band.outer) / 1e6 }

// The band's area in square nanometers, divided by pi.
pub fn Ring.area(self) -> F64 {
  F64(@band.outer - @band.inner) * F64(@band.outer + @band.inner)
}

pub fn Ring.area_per_lamp(self) -> F64 { @area() / F64(@lamps.size) }

// Whether these positions are those of all the lamps at one radius.
pub spec fn is_whole(lamps: [Lamp], positions: [Size]) -> Bool {
  every position in positions {
    position < lamps.size
      and every at, lamp in lamps { positions.has(at) == (lamp.radius == lamps[position].radius) }
  }
}

// Returns the rings from the hub outward.
pub fn of(hardware: Rig) -> List<Ring> {
  // Every lamp is on one ring, with all the others at its radius.
  claim every ring in result {
    is_whole(hardware.lamps, ring.lamps)
      and ring.lamps.size > 0
      and ring.radius == hardware.lamps[ring.lamps[0]].radius
  }

  claim every at in 1..result.size { result[at - 1].radius < result[at].radius }
  claim every lamp in 0..hardware.lamps.size {
    any ring in result { ring.lamps.has(Size(lamp)) }
  }

  claim bands.are_fair(
    result.map(ring => ring.band),
    result.map(ring => bands.Length(ring.radius * bands.per_micrometer)),
    hardware.lamp_width * bands.per_micrometer / 2,
  )

  groups = group_by_radius(hardware.lamps)
  radii = groups.map(group => bands.Length(hardware.lamps[group[0]].radius * bands.per_micrometer))
  ring_bands = bands.of(radii, hardware.lamp_width * bands.per_micrometer / 2)
  unshared = List.filled_by(groups.size, at => {
    Ring {
      radius: hardware.lamps[groups[at][0]].radius,
      band: ring_bands[at],
      lamps: groups[at],
      share: 0.0,
    }
  })

  largest = largest_area_per_lamp(unshared)
  shared = unshared.map(ring => Ring { ..ring, share: ring.area_per_lamp() / largest })
  prove every at, group in groups { shared[at].lamps == group }
  prove shared.map(ring => ring.band) == ring_bands
  prove shared.map(ring => bands.Length(ring.radius * bands.per_micrometer)) == radii
  shared
}

// Returns the positions of the lamps at each radius, from the hub outward.
fn group_by_radius(lamps: [Lamp]) -> List<List<Size>> {
  claim every group in result { group.size > 0 and is_whole(lamps, group) }
  claim every at in 1..result.size {
    lamps[result[at - 1][0]].radius < lamps[result[at][0]].radius
  }

  claim every lamp in 0..lamps.size {
    any group in result { group.has(Size(lamp)) }
  }

  positions = List.filled_by(lamps.size, at => Size(at))
  var groups = positions.group_by(at => lamps[at].radius).values()
  groups.sort_by_int(group => lamps[group[0]].radius)
  groups
}

// The lamps with this much to light run at full brightness.
pub fn largest_area_per_lamp(rings: [Ring]) -> F64 {
  var largest = 0.0
  for ring in rings { largest = max(largest, ring.area_per_lamp()) }
  largest
}
