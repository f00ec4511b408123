import ./helpers { dimmed_of, expect_spread, rig_with }

fn reds(dimmed: Dimmed, lamp: Int) -> List<Int> { dimmed.slots.map(slot => Int(slot[lamp].red)) }

test "a picture that just fits isn't dimmed" {
  hardware = rig_with("slots 4\narm 0 10\nidle-current 1\ncurrent-limit 61")
  dimmed = dimmed_of(hardware, "circle 0 0 50")
  expect reds(dimmed, 0) == [255, 255, 255, 255]
  expect peak_microamps(hardware, dimmed.slots) == 61_000
}

test "one heavy slot dims the light ones too" {
  hardware = rig_with("slots 4\narm 0 10\ncurrent-limit 20")
  dimmed = dimmed_of(hardware, "color ff0000\ncircle 0 0 50\ncolor ffffff\npolygon 0 0 0 50 50 0")
  expect reds(dimmed, 0)[0] == 85 and reds(dimmed, 0).all(red => red is 85 | 86)
}

test "with nothing to spare, the lamps are dark" {
  hardware = rig_with("slots 64\narm 0 10 20\nidle-current 1\ncurrent-limit 2")
  expect dimmed_of(hardware, "circle 0 0 50").slots.all(slot => slot.all(lamp => lamp.total() == 0))
}

test "with one bit, a lamp at a quarter of the radius is lit a quarter of the time" {
  dimmed = dimmed_of(rig_with("slots 64\nbits 1\narm 0 10 40\ncurrent-limit 999"), "circle 0 0 50")
  expect reds(dimmed, 0).sum() == 16 and reds(dimmed, 1).sum() == 64
}

test "no slot draws more than the limit" (
  slots: List<[Cell; 3]>,
  bits: rig.Bits,
  spare_milliamps: u8,
) {
  limit = 1.5 + F64(spare_milliamps)
  hardware = rig_with("slots 9\nbits {bits}\narm 0 1 2 3\nidle-current 0.5\ncurrent-limit {limit}")
  top = 2.pow(bits) - 1
  for slot in dim(hardware, slots.map(cells => copy cells[..])).slots {
    channels = slot.flat_map(lamp => [Int(lamp.red), Int(lamp.green), Int(lamp.blue)])
    expect channels.all(channel => channel <= top)
    expect 1.5 + 20.0 * F64(channels.sum()) / F64(top) <= limit
  }
}

type Slots = Int where 1 <= it <= 2048

test "on a ring of one color, the slots that are rounded up are spread around it" (
  slots: Slots,
  bits: rig.Bits,
  gray: u8,
  angle: u8,
  direction: rig.Direction,
) {
  lamps = "strip {angle} 1 2 24\nturns {direction.name}"
  hardware = rig_with("slots {slots}\nbits {bits}\n{lamps}\ncurrent-limit 500")
  dimmed = dimmed_of(hardware, "color {Int(gray).hex(2).repeat(3)}\ncircle 0 0 50")
  for lamp in 0..24 {
    shown = reds(dimmed, lamp)
    high = shown.max() else panic("a turn has a slot")
    expect_spread(List.filled_by(slots, slot => slot).filter(slot => shown[slot] == high), slots)
  }
}
