// Lemmas for reading back what has been packed.
part of slot_table

proof fn packed_fits(lamp: Levels, bits: rig.Bits) {
  require fits(lamp, bits)

  claim packed(lamp, bits) == lamp.red + pow2(bits) * (lamp.green + pow2(bits) * lamp.blue) by {
    cases bits
  }

  claim u64.wrap(packed(lamp, bits)) % pow2(3 * bits) == packed(lamp, bits)
}

proof fn lamp_reads_back(file: [u8], position: Int, lamp: Levels, bits: rig.Bits) {
  require fits(lamp, bits), low_bits.number_at(file, position, 3 * bits) == packed(lamp, bits)

  claim read_lamp(file, position, bits) == lamp by { cases bits }

  packed_fits(lamp, bits)
  low_bits.number_splits(file, position, bits, 2 * bits)
  low_bits.number_splits(file, position + bits, bits, bits)
}

proof fn number_is_kept(before: low_bits.Writer, after: low_bits.Writer, position: Int, n: Int) {
  require after.extends(before), 0 <= position, position + n <= before.position()

  claim after.number_at(position, n) == before.number_at(position, n)
}

proof fn number_reads_back(before: low_bits.Writer, after: low_bits.Writer, position: Int, n: Int) {
  require after.is_padding_of(before), 0 <= position
  require position + n <= before.position() <= 8 * after.out.size

  claim low_bits.number_at(after.out, position, n) == before.number_at(position, n)
}

// The rest say that bytes which are added at the end change nothing that's before them.
proof fn slot_is_kept(before: [u8], after: [u8], offset: Int, lamps: Int, bits: rig.Bits) {
  require after.starts_with(before),
    0 <= offset,
    0 <= lamps,
    offset + slot_size(lamps, bits) <= before.size

  claim read_slot(after, offset, lamps, bits) == read_slot(before, offset, lamps, bits)

  prove every lamp in 0..lamps {
    read_lamp(after, 8 * offset + lamp * 3 * bits, bits)
      == read_lamp(before, 8 * offset + lamp * 3 * bits, bits)
  } by {
    position = 8 * offset + lamp * 3 * bits
    level_is_kept(before, after, position, bits)
    level_is_kept(before, after, position + bits, bits)
    level_is_kept(before, after, position + 2 * bits, bits)
  }
}

proof fn level_is_kept(before: [u8], after: [u8], position: Int, bits: Int) {
  require after.starts_with(before), 0 <= position, position + bits <= 8 * before.size

  claim low_bits.number_at(after, position, bits) == low_bits.number_at(before, position, bits)
}

proof fn header_is_kept(hardware: Rig, before: [u8], after: [u8]) {
  require after.starts_with(before), has_header_for(hardware, before)

  claim has_header_for(hardware, after)
}
