test "the checksum" {
  var checksum = Adler {}
  checksum.add("Wikipedia")
  expect checksum.high == 0x11e6 and checksum.low == 0x0398
}

test "a file's first and last chunks" {
  file = encode(2, [[1, 2, 3, 4, 5, 6]])
  expect file[1..4] == "PNG".bytes and file[12..16] == "IHDR".bytes
  expect file.be32(16) == 2 and file.be32(20) == 1
  expect file.last_items(12) == [0, 0, 0, 0, 'I', 'E', 'N', 'D', 0xae, 0x42, 0x60, 0x82]
}

// From section 3.2.5 of RFC 1951, for the symbols from 257 up.
const length_bases = [
  3, 4, 5, 6, 7, 8, 9, 10, 11, 13, 15, 17, 19, 23, 27, 31, 35, 43, 51, 59, 67, 83, 99, 115, 131,
  163, 195, 227, 258,
]

const length_extra_bits = [
  0, 0, 0, 0, 0, 0, 0, 0, 1, 1, 1, 1, 2, 2, 2, 2, 3, 3, 3, 3, 4, 4, 4, 4, 5, 5, 5, 5, 0,
]

fn read_code(edit reader: low_bits.Reader, so_far: Int, more_bits: Int) -> Int {
  var code = so_far
  for _ in 0..more_bits { code = 2 * code + reader.unsigned(1) }
  code
}

fn read_symbol(edit reader: low_bits.Reader) -> Int {
  seven = read_code(edit reader, 0, 7)
  if seven < 24 { return 256 + seven }
  eight = read_code(edit reader, seven, 1)
  if eight < 192 { return eight - 48 }
  if eight < 200 { return 280 + eight - 192 }
  144 + read_code(edit reader, eight, 1) - 400
}

fn decompress(stream: [u8]) -> List<u8> {
  var reader = low_bits.reader(stream[2..]), bytes = List<u8>()
  reader.skip(3)
  loop {
    symbol = read_symbol(edit reader)
    if symbol == 256 { return bytes }
    if symbol < 256 {
      bytes.push(u8(symbol))
      continue
    }

    length = length_bases[symbol - 257] + reader.unsigned(length_extra_bits[symbol - 257])
    distance = read_code(edit reader, 0, 5) + 1
    for _ in 0..length { bytes.push(bytes[bytes.size - distance]) }
  }
}

test "a run of every length reads back" {
  for length in 0..300 {
    row = List.filled(length, u8(200))
    expect decompress(compress([row])) == [0] + row
  }
}

test "any rows read back" (rows: List<List<u8>>) {
  expect decompress(compress(rows)) == rows.flat_map(row => [0] + row)
}
