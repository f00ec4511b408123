// Works out how far to dim each lamp, so that the disk is evenly lit.
//
// A lamp spreads its light over the band that it sweeps, and near the hub that band is small. So a
// lamp's share of full brightness is in proportion to its band's area, and lamps that follow the
// same ring split its share. Dead lamps are on no ring, so bent words are set as if they weren't
// there. But where they leave a gap among overlapping lamps, the rings beside it take it over.
import ./bands { Band }
import ./rig { Lamp, Micrometers, Rig }

pub type Share = F64 where 0.0 <= it <= 1.0

// `lamps` has positions in the rig's list.
pub data Ring { radius: Micrometers, band: Band, lamps: List<Size>, share: Share }
  where 1 <= lamps.size <= rig.max_lamps

// The band's area in square nanometers, divided by pi.
fn Ring.area(self) -> F64 {
  F64(@band.outer - @band.inner) * F64(@band.outer + @band.inner)
}

fn Ring.area_per_lamp(self) -> F64 { @area() / F64(@lamps.size) }

spec fn works_at(lamp: Lamp, radius: Int) -> Bool { not lamp.is_dead and lamp.radius == radius }

// Whether these positions are those of all the working lamps at one radius.
pub spec fn is_whole(lamps: [Lamp], positions: [Size]) -> Bool {
  every position in positions {
    position < lamps.size
      and every at, lamp in lamps { positions.has(at) == works_at(lamp, lamps[position].radius) }
  }
}

// Every band gets the same light for its area, and one ring runs at full brightness.
spec fn are_even(rings: [Ring]) -> Bool {
  any brightest in rings {
    brightest.share == 1.0 and every ring in rings { is_even(ring, brightest.area_per_lamp()) }
  }
}

// Whether a ring's lamps together light its band as one lamp at full brightness would light
// `unit_area`, to within rounding.
spec fn is_even(ring: Ring, unit_area: F64) -> Bool {
  opaque
  area = F64(ring.band.outer - ring.band.inner) * F64(ring.band.outer + ring.band.inner)
  (ring.share * F64(ring.lamps.size) * unit_area / area - 1.0).abs() <= 1e-12
}

// Whether lamps overlap all the way from one radius out to another, counting the dead ones.
spec fn is_one_run(hardware: Rig, from: Int, to: Int) -> Bool {
  every lamp in hardware.lamps {
    if from <= lamp.radius < to {
      any next in hardware.lamps { 0 < next.radius - lamp.radius < hardware.lamp_width }
    }
  }
}

// Returns the rings from the hub outward.
pub fn of(hardware: Rig) -> List<Ring> {
  // Every working lamp is on one ring, with all the others at its radius.
  claim every ring in result {
    is_whole(hardware.lamps, ring.lamps)
      and ring.lamps.size == hardware.lamps.count(lamp => works_at(lamp, ring.radius))
      and ring.radius == hardware.lamps[ring.lamps[0]].radius
  }

  claim every at in 1..result.size { result[at - 1].radius < result[at].radius }
  claim every lamp in 0..hardware.lamps.size {
    hardware.lamps[lamp].is_dead or any ring in result { ring.lamps.has(Size(lamp)) }
  }

  claim bands.are_fair(
    result.map(ring => ring.band),
    result.map(ring => bands.Length(ring.radius * bands.per_micrometer)),
    hardware.lamp_width * bands.per_micrometer / 2,
  )

  // Inside a run, each ring takes all that it can reach, up to halfway to the next working one.
  claim every at in 1..result.size {
    (below, above) = (result[at - 1], result[at])
    if is_one_run(hardware, below.radius, above.radius) {
      taken = min(above.radius - below.radius, hardware.lamp_width) * bands.per_micrometer / 2
      below.band.outer == below.radius * bands.per_micrometer + taken
        and above.band.inner == above.radius * bands.per_micrometer - taken
    }
  }

  claim are_even(result)

  groups = group_by_radius(hardware.lamps)
  radii = groups.map(group => bands.Length(hardware.lamps[group[0]].radius * bands.per_micrometer))
  reach = hardware.lamp_width * bands.per_micrometer / 2
  is_joined = joined_to_next(hardware, groups.map(group => hardware.lamps[group[0]].radius))
  ring_bands = bands.fill_gaps(bands.of(radii, reach), radii, reach, is_joined)
  unshared = List.filled_by(groups.size, at => {
    Ring {
      radius: hardware.lamps[groups[at][0]].radius,
      band: ring_bands[at],
      lamps: groups[at],
      share: 0.0,
    }
  })

  shared = with_shares(unshared)
  prove every at, group in groups { shared[at].lamps == group }
  prove shared.map(ring => bands.Length(ring.radius * bands.per_micrometer)) == radii
  shared
}

// Returns the positions of the working lamps at each radius, from the hub outward.
fn group_by_radius(lamps: [Lamp]) -> List<List<Size>> {
  claim every group in result { group.size > 0 and is_whole(lamps, group) }
  claim every group in result {
    group.size == lamps.count(lamp => works_at(lamp, lamps[group[0]].radius))
  }

  claim every at in 1..result.size {
    lamps[result[at - 1][0]].radius < lamps[result[at][0]].radius
  }

  claim every lamp in 0..lamps.size {
    lamps[lamp].is_dead or any group in result { group.has(Size(lamp)) }
  }

  positions = List.filled_by(lamps.size, at => Size(at)).filter(at => not lamps[at].is_dead)
  var groups = positions.group_by(at => lamps[at].radius).values()
  groups.sort_by_int(group => lamps[group[0]].radius)
  groups
}

// Returns whether each of these radii, but the last, is in one run with the next.
fn joined_to_next(hardware: Rig, radii: [Micrometers]) -> List<Bool> {
  proved require radii.size > 0

  claim result.size == radii.size - 1
  claim every at, is_joined in result {
    if is_one_run(hardware, radii[at], radii[at + 1]) { is_joined }
  }

  all = hardware.lamps.map(lamp => lamp.radius).sorted()
  places = radii.map(radius => all.partition_point(other => other < radius))
  List.filled_by(radii.size - 1, ring => {
    every at in places[ring]..places[ring + 1] { all[at + 1] - all[at] < hardware.lamp_width }
  })
}

fn with_shares(rings: [Ring]) -> List<Ring> {
  proved require rings.size > 0

  claim result.size == rings.size and are_even(result)
  claim every at, ring in rings {
    result[at].radius == ring.radius
      and result[at].band == ring.band
      and result[at].lamps == ring.lamps
  }

  largest = largest_area_per_lamp(rings)
  prove every ring in rings { 1e-6 <= ring.area_per_lamp() <= 1e25 }
  shared = rings.map(ring => ring.with_share(largest))
  spec brightest = rings.find_where(ring => ring.area_per_lamp() == largest) else 0
  prove rings[brightest].area_per_lamp() == largest
  prove shared[brightest].share == 1.0 and identical(shared[brightest].area_per_lamp(), largest)
  shared
}

// The lamps with this much to light run at full brightness.
pub fn largest_area_per_lamp(rings: [Ring]) -> F64 {
  claim every ring in rings { ring.area_per_lamp() <= result }
  claim rings.is_empty() or any ring in rings { ring.area_per_lamp() == result }

  var largest = 0.0
  for at, ring in rings {
    invariant every passed in rings[..at] { passed.area_per_lamp() <= largest }
    invariant if at == 0 {
      largest == 0.0
    } else {
      any passed in rings[..at] { passed.area_per_lamp() == largest }
    }

    proof area_is_in_range(ring)
    largest = max(largest, ring.area_per_lamp())
  }

  largest
}

proof fn area_is_in_range(ring: Ring) {
  claim 0.5 <= ring.area() <= 1e24
  claim 1e-6 <= ring.area_per_lamp() <= 1e25
}

fn Ring.with_share(self, largest: F64) -> Ring {
  proved require @area_per_lamp() <= largest <= 1e25

  claim result.radius == @radius and result.band == @band and result.lamps == @lamps
  claim is_even(result, largest)
  claim if @area_per_lamp() == largest { result.share == 1.0 }

  Ring { ..self, share: @area_per_lamp() / largest }
}
