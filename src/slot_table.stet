// The file that a controller plays. Its numbers are little-endian.
//
//   4 bytes  "SPN1"
//   2 bytes  the number of slots
//   2 bytes  the number of lamps
//   4 bytes  the shortest turn that may be lit, in microseconds
//   4 bytes  the longest
//   1 byte   the bits for each color
//   3 bytes  zero
//
// The slots follow, in the order that they're played. Each has red, green and blue for every lamp,
// packed lowest bit first, and is padded with zeros to a whole byte.
import cursor/low_bits
import ./power { Levels }
import ./raster
import ./rig { Rig }

pub fn encode(hardware: Rig, slots: [List<Levels>]) -> List<u8> {
  proved require slots.size == hardware.slots
  proved require every slot in slots { slot.size == hardware.lamps.size }
  proved require every slot in slots { power.is_within_limit(hardware, slot) }
  proved require every slot in slots { power.fits_bits(hardware, slot) }
  proved require raster.arms_match(hardware.lamps, slots)

  var header = copy "SPN1".bytes
  header.put_le16(u16(hardware.slots))
  header.put_le16(u16(hardware.lamps.size))
  header.put_le32(u32(hardware.speeds.shortest_turn()))
  header.put_le32(u32(hardware.speeds.longest_turn()))
  header.extend([u8(hardware.bits), 0, 0, 0])

  bits = hardware.bits
  var writer = low_bits.Writer.append_to(header)
  for slot in slots {
    for lamp in slot {
      writer.put(
        Int(lamp.red) | (Int(lamp.green) << bits) | (Int(lamp.blue) << (2 * bits)),
        3 * bits,
      )
    }

    writer.align()
  }

  writer.finish()
}
