// Works out how far to dim each lamp, so that the disk is evenly lit.
//
// A lamp spreads its light over the band that it sweeps, and near the hub that band is small. So a
// lamp's share of full brightness is in proportion to its band's area. Where lamps are closer than
// they are wide, each answers only for the part that's nearest to it, and lamps that follow the
// same ring split its share.
import ./rig { Lamp, Rig }

pub type Share = F64 where 0.0 <= it <= 1.0

// The lengths are in millimeters. `lamps` has positions in the rig's list.
pub data Ring { radius: F64, inner: F64, outer: F64, lamps: List<Size>, share: Share }

// The band's area, divided by pi.
pub fn Ring.area(self) -> F64 { (@outer - @inner) * (@outer + @inner) }

pub fn Ring.area_per_lamp(self) -> F64 { @area() / F64(@lamps.size) }

// Whether these positions are those of all the lamps at one radius.
pub spec fn is_whole(lamps: [Lamp], positions: [Size]) -> Bool {
  every position in positions {
    position < lamps.size
      and every at, lamp in lamps { positions.has(at) == (lamp.radius == lamps[position].radius) }
  }
}

// Returns the rings from the hub outward. Their bands don't overlap.
pub fn of(hardware: Rig) -> List<Ring> {
  claim every ring in result { is_whole(hardware.lamps, ring.lamps) }

  half_width = rig.millimeters(hardware.lamp_width) / 2.0
  var rings = List<Ring>()
  for lamps in group_by_radius(hardware.lamps) {
    radius = rig.millimeters(hardware.lamps[lamps[0]].radius)
    var inner = max(radius - half_width, 0.0)
    if not rings.is_empty() {
      edit previous = rings[rings.size - 1]
      middle = (previous.radius + radius) / 2.0
      previous.outer = min(previous.outer, middle)
      inner = max(inner, middle)
    }

    rings.push(Ring { radius, inner, outer: radius + half_width, lamps: lamps, share: 0.0 })
  }

  var first = 0
  for next in 1..=rings.size {
    if next < rings.size and rings[next].radius - rings[next - 1].radius < 2.0 * half_width - 1e-6 {
      continue
    }

    if next - first > 1 { trim_ends(edit rings[first..next], 2.0 * half_width) }
    first = next
  }

  largest = largest_area_per_lamp(rings)
  for edit ring in rings { ring.share = ring.area_per_lamp() / largest }

  rings
}

// Returns the positions of the lamps at each radius, from the hub outward.
fn group_by_radius(lamps: [Lamp]) -> List<List<Size>> {
  claim every group in result { group.size > 0 and is_whole(lamps, group) }

  positions = List.filled_by(lamps.size, at => Size(at))
  var groups = positions.group_by(at => lamps[at].radius).values()
  groups.sort_by_int(group => lamps[group[0]].radius)
  groups
}

// In a group of overlapping lamps, the two at the ends have no neighbor to share their far sides
// with. If they had to light all of that, they would be bright rims, and the rest would be dimmed
// to match. So their far sides are cut back until their bands are no wider than the group's
// average. But an end keeps as much as it alone lights, and the group keeps a lamp's width.
fn trim_ends(edit group: [Ring], lamp_width: F64) {
  last = group.size - 1
  average = (group[last].outer - group[0].inner) / F64(group.size)
  spare = (lamp_width - (group[last].radius - group[0].radius)) / 2.0
  group[0].inner = max(
    group[0].inner,
    group[0].radius - far_side(group[0].outer - group[0].radius, average, spare),
  )
  group[last].outer = min(
    group[last].outer,
    group[last].radius + far_side(group[last].radius - group[last].inner, average, spare),
  )
}

fn far_side(near_side: F64, average: F64, spare: F64) -> F64 {
  max(average - near_side, max(near_side, spare))
}

// The lamps with this much to light run at full brightness.
pub fn largest_area_per_lamp(rings: [Ring]) -> F64 {
  var largest = 0.0
  for ring in rings { largest = max(largest, ring.area_per_lamp()) }
  largest
}
