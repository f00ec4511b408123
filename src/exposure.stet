// Adds up the light that each ring gives over some turns, as a camera with its shutter open would.
//
// A turn is cut into bins, which are finer than a pixel. The controller says which slot is showing
// as the arm passes each one, so a wandering motor smears or tilts the picture just as a real one
// would.
import parallel
import ./arcs { full_turn }
import ./bands
import ./motor { Turn }
import ./power { Levels }
import ./rig { Rig }
import ./rings { Ring }

// Light for each unit of area, where 1 is white at full brightness.
pub data Glow { red: F64 = 0.0, green: F64 = 0.0, blue: F64 = 0.0 }

pub inline fn Glow.add(edit self, other: Glow, weight: F64) {
  @red += other.red * weight
  @green += other.green * weight
  @blue += other.blue * weight
}

// One ring's light, spread over all that its lamps sweep. That's more than the ring's band where
// lamps overlap, and the stripes that they leave have to show. Lengths are in nanometers.
pub type Trail {
  pub readonly inner: F64,
  pub readonly outer: F64,
  // `totals[n]` is the sum of the first n bins, clockwise from the top. A pixel is the small
  // difference between two large totals, so an F32 would be too coarse for them.
  totals: List<Glow>,
}

// Returns a trail for each ring. Every turn counts equally, since a lamp's average light over a
// turn doesn't depend on the speed.
pub fn trails(
  hardware: Rig,
  lamp_rings: [Ring],
  slots: [List<Levels>],
  turns: [Turn],
  min_bins: Int,
) -> List<Trail> {
  // With the same number of bins in every slot, no slot is favored.
  bins = min_bins.round_up(hardware.slots)
  by_bin = parallel.filled_by(bins, bin => {
    levels_passing(hardware, slots, turns, (F64(bin) + 0.5) / F64(bins))
  })

  white = F64(turns.size * hardware.top_level()) / rings.largest_area_per_lamp(lamp_rings)
  parallel.map(lamp_rings, ring => {
    swept = bands.swept(hardware, ring.radius)
    (inner, outer) = (F64(swept.inner), F64(swept.outer))
    weight = 1.0 / (white * (outer - inner) * (outer + inner))
    var totals = List.filled(bins + 1, Glow {})
    for lamp in ring.lamps {
      start = (hardware.lamps[lamp].angle * bins + full_turn / 2) / full_turn
      for bin, lamps in by_bin {
        place = if hardware.direction is :clockwise { start + bin } else { start - bin - 1 }
        totals[place.floor_mod(bins) + 1].add(lamps[lamp].glow(), weight)
      }
    }

    for at in 1..totals.size { totals[at].add(totals[at - 1], 1.0) }
    Trail { inner, outer, totals }
  })
}

// A lamp's levels in one bin, summed over the turns. There's one for every lamp in every bin, so
// they're kept small.
type Tally { red: F32 = 0.0, green: F32 = 0.0, blue: F32 = 0.0 }

fn Tally.glow(self) -> Glow {
  Glow { red: F64(@red), green: F64(@green), blue: F64(@blue) }
}

// Returns each lamp's levels at one part of the way around, summed over the turns. Most turns show
// one of just a few slots there, so the slots are counted first.
fn levels_passing(hardware: Rig, slots: [List<Levels>], turns: [Turn], part: F64) -> List<Tally> {
  var showings = Map<Int, Int>()
  for turn in turns {
    if turn.slot_at(part) is some(slot) { showings.increment(slot) }
  }

  var sums = List.filled(hardware.lamps.size, Tally {})
  for slot, count in showings {
    for lamp, levels in slots[slot] {
      edit sum = sums[lamp]
      sum.red += F32(levels.red) * F32(count)
      sum.green += F32(levels.green) * F32(count)
      sum.blue += F32(levels.blue) * F32(count)
    }
  }

  sums
}

// Returns the average light between two angles, which are in turns and may be outside 0 to 1.
pub fn Trail.average(self, from: F64, to: F64) -> Glow {
  bins = @totals.size - 1
  (first, last) = (from * F64(bins), to * F64(bins))
  var sum = @total_within_turn(last - to.floor() * F64(bins))
  sum.add(@total_within_turn(first - from.floor() * F64(bins)), -1.0)
  sum.add(@totals[bins], to.floor() - from.floor())

  var average = Glow {}
  average.add(sum, 1.0 / (last - first))
  average
}

// Rounding can put `position` a hair outside the turn.
fn Trail.total_within_turn(self, position: F64) -> Glow {
  bin = position.to_int_clamped(0, @totals.size - 2)
  var inside = @totals[bin + 1], total = @totals[bin]
  inside.add(total, -1.0)
  total.add(inside, position - F64(bin))
  total
}
