// Lemmas about how far apart the places that are rounded up can be.
part of dithering

// From any of the top `count` ranks, going up, going down or doing both leads to another of them.
proof fn pair_spreads(
  dither: Dither,
  count: Int,
  up: Int,
  rise: Int,
  up_laps: Int,
  down: Int,
  fall: Int,
  down_laps: Int,
) {
  require up >= 1, down >= 1, 0 <= rise <= count, 0 <= fall <= count, 1 <= count <= dither.slots
  require up * dither.stride == up_laps * dither.slots + rise
  require down * dither.stride == down_laps * dither.slots - fall
  require (up + down) * count <= 4 * dither.slots

  claim dither.is_spread_for(count)

  slots = dither.slots
  prove every place in 0..slots {
    if dither.rank(place) >= slots - count { dither.has_next(place, count) }
  } by {
    rank = dither.rank(place)
    if rank >= slots - count {
      if rank + rise < slots {
        step_leads_on(dither, place, count, up, up_laps, rise)
      } else if rank - fall >= slots - count {
        step_leads_on(dither, place, count, down, down_laps, -fall)
      } else {
        step_leads_on(dither, place, count, up + down, up_laps + down_laps, rise - fall)
      }
    }
  }
}

proof fn step_leads_on(dither: Dither, place: Int, count: Int, step: Int, laps: Int, change: Int) {
  require 0 <= place < dither.slots, 1 <= count <= dither.slots, step >= 1
  require step * count <= 4 * dither.slots, step * dither.stride == laps * dither.slots + change
  require dither.slots - count <= dither.rank(place) + change < dither.slots

  claim dither.has_next(place, count)

  (slots, stride) = (dither.slots, dither.stride)
  next = (place + step).floor_mod(slots)
  turns = (place + step).floor_div(slots)
  before = (place * stride + dither.offset).floor_div(slots)
  prove next * stride + dither.offset
    == (before + laps - turns * stride) * slots + dither.rank(place) + change
}
