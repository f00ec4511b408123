// The file that a controller plays. Its numbers are little-endian.
//
//   4 bytes  "SPN1"
//   2 bytes  the number of slots
//   2 bytes  the number of lamps
//   4 bytes  the shortest turn that may be lit, in microseconds
//   4 bytes  the longest
//   1 byte   the bits for each color
//   3 bytes  zero
//
// The slots follow, in the order that they're played. Each has red, green and blue for every lamp,
// packed lowest bit first, and is padded with zeros to a whole byte.
part proofs/slot_table

import cursor/low_bits
import ./controller
import ./power { Levels }
import ./raster
import ./rig { Rig }

const header_size = 20

// These read a file as firmware would, from its bytes alone.
spec fn slot_count(file: [u8]) -> Int { file.le16(4) else 0 }
spec fn lamp_count(file: [u8]) -> Int { file.le16(6) else 0 }
spec fn color_bits(file: [u8]) -> Int { file.get(16) else 0 }

spec fn may_be_lit(file: [u8], turn: Int) -> Bool {
  (file.le32(8) else 0) <= turn <= (file.le32(12) else 0)
}

spec fn slot_size(lamps: Int, bits: Int) -> Int { (lamps * 3 * bits + 7) / 8 }

spec fn read_lamp(file: [u8], position: Int, bits: Int) -> Levels {
  Levels {
    red: u8(low_bits.number_at(file, position, bits) % 256),
    green: u8(low_bits.number_at(file, position + bits, bits) % 256),
    blue: u8(low_bits.number_at(file, position + 2 * bits, bits) % 256),
  }
}

spec fn read_slot(file: [u8], offset: Int, lamps: Int, bits: Int) -> List<Levels> {
  range_list(0, lamps).map(lamp => read_lamp(file, 8 * offset + lamp * 3 * bits, bits))
}

pub spec fn read_slots(file: [u8]) -> List<List<Levels>> {
  (lamps, bits) = (lamp_count(file), color_bits(file))
  range_list(0, slot_count(file))
    .map(slot => read_slot(file, header_size + slot * slot_size(lamps, bits), lamps, bits))
}

spec fn has_header_for(hardware: Rig, file: [u8]) -> Bool {
  file.size >= header_size
    and file[..4] == "SPN1".bytes
    and slot_count(file) == hardware.slots
    and lamp_count(file) == hardware.lamps.size
    and color_bits(file) == hardware.bits
    and every turn: Int {
      may_be_lit(file, turn) == controller.is_in_range(hardware.speeds, turn)
    }
}

// Whether firmware that plays this file is lit at just the allowed speeds, never draws too much,
// leaves dead lamps dark, and paints one picture with opposite arms.
pub spec fn keeps_rules(hardware: Rig, file: [u8]) -> Bool {
  has_header_for(hardware, file)
    and file.size == header_size + hardware.slots * slot_size(hardware.lamps.size, hardware.bits)
    and (every slot in read_slots(file) { power.is_within_limit(hardware, slot) })
    and (every slot in read_slots(file) { power.dead_are_dark(hardware, slot) })
    and raster.arms_match(hardware.lamps, read_slots(file))
}

pub fn encode(hardware: Rig, slots: [List<Levels>]) -> List<u8> {
  proved require slots.size == hardware.slots
  proved require every slot in slots { slot.size == hardware.lamps.size }
  proved require every slot in slots { power.is_within_limit(hardware, slot) }
  proved require every slot in slots { power.fits_bits(hardware, slot) }
  proved require every slot in slots { power.dead_are_dark(hardware, slot) }
  proved require raster.arms_match(hardware.lamps, slots)

  claim read_slots(result) == slots
  claim keeps_rules(hardware, result)

  spec (lamps, bits) = (hardware.lamps.size, hardware.bits)
  spec size = slot_size(lamps, bits)
  var writer = low_bits.Writer.append_to(header(hardware))
  spec start = writer.out
  for at, slot in slots {
    invariant writer.pending == 0 and writer.out.starts_with(start)
    invariant writer.out.size == header_size + at * size

    // The slots so far read back, and adding another leaves them alone.
    invariant every done in 0..at {
      read_slot(writer.out, header_size + done * size, lamps, bits) == slots[done]
    }

    spec before = writer.out
    put_slot(edit writer, slot, hardware.bits)
    prove every done in 0..at {
      read_slot(writer.out, header_size + done * size, lamps, bits) == slots[done]
    } by {
      slot_is_kept(before, writer.out, header_size + done * size, lamps, bits)
    }
  }

  proof header_is_kept(hardware, start, writer.out)
  writer.finish()
}

fn header(hardware: Rig) -> List<u8> {
  claim result.size == header_size and has_header_for(hardware, result)

  var bytes = copy "SPN1".bytes
  bytes.put_le16(u16(hardware.slots))
  bytes.put_le16(u16(hardware.lamps.size))
  bytes.put_le32(u32(hardware.speeds.shortest_turn()))
  bytes.put_le32(u32(hardware.speeds.longest_turn()))
  bytes.extend([u8(hardware.bits), 0, 0, 0])
  bytes
}

fn put_slot(edit writer: low_bits.Writer, slot: [Levels], bits: rig.Bits) {
  proved require writer.pending == 0
  proved require every lamp in slot { fits(lamp, bits) }

  claim writer.pending == 0 and writer.out.starts_with(old writer.out)
  claim writer.out.size == old writer.out.size + slot_size(slot.size, bits)
  claim read_slot(writer.out, old writer.out.size, slot.size, bits) == slot

  spec start = 8 * writer.out.size
  for at, lamp in slot {
    invariant writer.out.starts_with(old writer.out) and writer.position() == start + at * 3 * bits

    spec before = writer
    proof packed_fits(lamp, bits)
    writer.put(packed(lamp, bits), 3 * bits)
    prove every done in 0..at {
      writer.number_at(start + done * 3 * bits, 3 * bits) == packed(slot[done], bits)
    } by {
      number_is_kept(before, writer, start + done * 3 * bits, 3 * bits)
    }
  }

  spec unpadded = writer
  writer.align()
  prove every at, lamp in slot { read_lamp(writer.out, start + at * 3 * bits, bits) == lamp } by {
    number_reads_back(unpadded, writer, start + at * 3 * bits, 3 * bits)
    lamp_reads_back(writer.out, start + at * 3 * bits, lamp, bits)
  }
}

fn packed(lamp: Levels, bits: rig.Bits) -> Int {
  Int(lamp.red) | (Int(lamp.green) << bits) | (Int(lamp.blue) << (2 * bits))
}

spec fn fits(lamp: Levels, bits: rig.Bits) -> Bool {
  max(lamp.red, max(lamp.green, lamp.blue)) < 1 << bits
}
