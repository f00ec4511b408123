// Chooses which slots of a ring round their light up to the next level, and which round it down.
//
// Near the hub, or with few bits, a lamp needs less than one level, so it's lit in some of the
// slots. One turn uses each of `slots` evenly spaced thresholds once. So the ring's total is right,
// and the pattern joins up at the starting angle.
part proofs/dithering

import ./arcs { SlotCount }
import ./color { full_light }

// The golden ratio's fractional part, in thousandths. Its multiples spread around a circle as
// evenly as any number's can, so stepping by it puts neighbors' thresholds far apart.
const stride_thousandths = 618

// The square root of 2's fractional part, in millionths. Its multiples spread almost as evenly, so
// however many rings there are, their offsets are far apart. With the golden ratio here too, each
// ring's pattern would be about the last one's moved by a slot, and together they'd draw spirals.
const offset_millionths = 414_214

// A fraction of a level, which is added to a lamp's light before that's rounded down.
pub type Threshold = u16 where it < full_light

// One ring's pattern. A place is a slot's worth of the picture, counted from the starting angle.
// Place 0 has the rank `offset`, and each place's rank is `stride` more than the last one's.
pub type Dither { pub readonly slots: SlotCount, stride: u16, offset: u16 }

// Whether the step from a place to another of the `count` that are rounded up first is at most four
// times an even one.
spec fn Dither.has_next(self, place: Int, count: Int) -> Bool {
  any step in 1..4 * @slots + 1 {
    step * count <= 4 * @slots and @rank((place + step).floor_mod(@slots)) >= @slots - count
  }
}

spec fn Dither.is_spread_for(self, count: Int) -> Bool {
  every place in 0..@slots {
    if @rank(place) >= @slots - count { @has_next(place, count) }
  }
}

pub fn Dither.new(slots: SlotCount, ring_index: Int) -> Dither {
  claim result.slots == slots
  claim every count in 1..slots + 1 { result.is_spread_for(count) }

  // If every ring rounded up in the same slot, there would be spokes, and peaks in the current.
  offset = ring_index * offset_millionths % 1_000_000 * slots / 1_000_000

  // A whole stride that's near the golden ratio may be nearer still to a simple fraction of the
  // slots, and then the highest thresholds bunch.
  first_stride = slots * stride_thousandths / 1000
  var dither = Dither { slots, stride: u16(first_stride), offset: u16(offset) }
  while Int(dither.stride).gcd(slots) != 1 or not dither.is_spread() { dither.stride += 1 }
  dither
}

// Answers whether the pattern keeps a ring's light spread around it at every brightness: however
// many places are rounded up, the step from each to the next is at most four times an even one.
// It's proved right only when it says yes, since a wrong no would just pass over a good stride.
//
// Going `up` places on raises the rank by `rise`, and going `down` places on lowers it by `fall`.
// So while at least as many places are rounded up as the larger of those, each has another that's
// `up`, `down` or both further on. Euclid's algorithm gives such a pair for ever fewer places.
fn Dither.is_spread(self) -> Bool {
  require @stride < @slots

  claim if result {
    every count in 1..@slots + 1 { @is_spread_for(count) }
  }

  var up = 1, rise = Int(@stride), down = 1, fall = @slots - @stride
  spec var up_laps = 0, down_laps = 1
  var unchecked: Int = @slots
  while unchecked > 0 {
    invariant up >= 1 and down >= 1 and rise >= 0 and fall >= 0
    invariant up * @stride == up_laps * @slots + rise
      and down * @stride == down_laps * @slots - fall

    // Larger numbers of places have been seen to be spread.
    invariant every count in unchecked + 1..@slots + 1 { @is_spread_for(count) }

    if (up + down) * unchecked > 4 * @slots { return false }
    prove every count in max(max(rise, fall), 1)..min(unchecked, @slots) + 1 {
      @is_spread_for(count)
    } by {
      pair_spreads(self, count, up, rise, up_laps, down, fall, down_laps)
    }

    unchecked = max(rise, fall) - 1
    if rise > fall {
      up += down
      rise -= fall
      spec up_laps += down_laps
    } else {
      down += up
      fall -= rise
      spec down_laps += up_laps
    }
  }

  true
}

// Thresholds rise with rank, so the places with the top ranks are the first to be rounded up.
fn Dither.rank(self, place: Int) -> Int {
  require 0 <= place < @slots

  (place * @stride + @offset).floor_mod(@slots)
}

pub fn Dither.threshold(self, place: Int) -> Threshold {
  require 0 <= place < @slots

  claim never panics

  Threshold((2 * @rank(place) + 1) * full_light / (2 * @slots))
}
