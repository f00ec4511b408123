import ./helpers { rig_with }

test "the format, worked by hand" {
  slots: List<List<Levels>> = [
    [Levels { red: 1, green: 2, blue: 3 }],
    [Levels { red: 7, green: 0, blue: 4 }],
  ]
  bytes = encode(rig_with("slots 2\nbits 3\nspeed 600 1800\narm 0 1"), slots)
  expect bytes[..8] == ['S', 'P', 'N', '1', 2, 0, 1, 0]
  expect bytes.le32(8) == 33_334 and bytes.le32(12) == 100_000
  expect bytes[16..] == [3, 0, 0, 0, 0b11_010_001, 0b0, 0b00_000_111, 0b1]
}

type ThreeLamps = [[u8; 3]; 3]
type Slots = List<ThreeLamps> where 1 <= it.size <= 20

test "packing matches a version that writes one bit at a time" (numbers: Slots, bits: rig.Bits) {
  slots = numbers.map(slot => {
    slot.map(([red, green, blue]) => {
      Levels { red: red >> (8 - bits), green: green >> (8 - bits), blue: blue >> (8 - bits) }
    })
  })

  var expected = List<u8>()
  for slot in slots {
    channels = slot.flat_map(lamp => [lamp.red, lamp.green, lamp.blue])
    for bit in 0..channels.size * bits {
      if bit % 8 == 0 { expected.push(0) }
      expected[expected.size - 1] |= ((channels[bit / bits] >> (bit % bits)) & 1) << (bit % 8)
    }
  }

  expect encode(rig_with("slots {slots.size}\nbits {bits}\narm 0 1 2 3"), slots)[20..] == expected
}
