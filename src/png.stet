// Writes a PNG. The only compression is for a pixel that repeats, which suits a mostly black
// picture.
import crc
import cursor/low_bits { Writer }

const pixel_size = 3

// These are DEFLATE's (RFC 1951).
const min_match = 3
const max_match = 258
const end_of_block = 256

// Each row has a red, green and blue byte for each pixel, from the left. The first row is the top.
pub fn encode(width: Size, rows: [List<u8>]) -> List<u8> {
  require width > 0, rows.size > 0, rows.all(row => row.size == width * pixel_size)

  var header = List<u8>()
  header.put_be32(u32(width))
  header.put_be32(u32(rows.size))
  header.extend([8, 2, 0, 0, 0])  // 8 bits of RGB, not interlaced

  var file: List<u8> = [0x89, 'P', 'N', 'G', '\r', '\n', 0x1a, '\n']
  add_chunk(edit file, "IHDR", header)
  for piece in compress(rows).chunks(1 << 20) { add_chunk(edit file, "IDAT", piece) }
  add_chunk(edit file, "IEND", [])
  file
}

fn add_chunk(edit file: List<u8>, kind: Str, content: [u8]) {
  file.put_be32(u32(content.size))
  file.extend(kind)
  file.extend(content)
  file.put_be32(crc.crc32(crc.crc32(0, kind), content))
}

// Returns a zlib stream of one block with the fixed codes.
fn compress(rows: [List<u8>]) -> List<u8> {
  var writer = Writer.append_to([0x78, 0x01]), checksum = Adler {}
  writer.put(0b011, 3)
  for row in rows {
    put_symbol(edit writer, 0)  // The row has no filter.
    put_row(edit writer, row)
    checksum.add([0])
    checksum.add(row)
  }

  put_symbol(edit writer, end_of_block)
  var stream = writer.finish()
  stream.put_be32(u32((checksum.high << 16) | checksum.low))
  stream
}

fn put_row(edit writer: Writer, row: [u8]) {
  var at = 0
  while at < row.size {
    var end = at
    if at >= pixel_size {
      limit = min(at + max_match, row.size)
      while end < limit and row[end] == row[end - pixel_size] { end += 1 }
    }

    if end - at >= min_match {
      put_length(edit writer, end - at)
      writer.put(reversed(pixel_size - 1, 5), 5)  // The distance back.
      at = end
    } else {
      put_symbol(edit writer, row[at])
      at += 1
    }
  }
}

// After the first eight lengths, every four symbols take one more extra bit.
fn put_length(edit writer: Writer, length: Int) {
  if length == max_match {
    put_symbol(edit writer, 285)
    return
  }

  excess = length - min_match
  extra_bits = max(u64(excess).bit_width() - 3, 0)
  put_symbol(edit writer, 257 + 4 * extra_bits + (excess >> extra_bits))
  writer.put(excess, extra_bits)
}

type Code { bits: Int, size: Int }

const fixed_codes: List<Code> = List.filled_by(288, fixed_code)

fn fixed_code(symbol: Int) -> Code {
  (number, size) = match symbol {
    0..=143 => (0x30 + symbol, 8)
    144..=255 => (0x190 + symbol - 144, 9)
    256..=279 => (symbol - 256, 7)
    else => (0xc0 + symbol - 280, 8)
  }

  Code { bits: reversed(number, size), size }
}

// Codes are written highest bit first, unlike everything else in the stream.
fn reversed(number: Int, size: Int) -> Int {
  var bits = 0
  for at in 0..size { bits = (bits << 1) | ((number >> at) & 1) }
  bits
}

inline fn put_symbol(edit writer: Writer, symbol: Int) {
  writer.put(fixed_codes[symbol].bits, fixed_codes[symbol].size)
}

type Adler { low: Int = 1, high: Int = 0 }

fn Adler.add(edit self, bytes: [u8]) {
  for piece in bytes.chunks(1 << 16) {
    for byte in piece {
      @low += byte
      @high += @low
    }

    @low %= 65_521
    @high %= 65_521
  }
}
