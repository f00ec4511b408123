# Reads the table and the preview that `program.run` wrote, using only the formats' descriptions.
import struct, zlib


def read_table():
    """Returns the top level, and a list for each slot with red, green and blue for every lamp."""
    data = open("out.slots", "rb").read()
    magic, slots, lamps, _, _, bits = struct.unpack_from("<4sHHIIB", data)
    size, top = (3 * lamps * bits + 7) // 8, (1 << bits) - 1
    assert magic == b"SPN1" and len(data) == 20 + slots * size
    rows = [data[at : at + size] for at in range(20, len(data), size)]
    if bits < 8:
        numbers = [int.from_bytes(row, "little") for row in rows]
        rows = [[number >> (at * bits) & top for at in range(3 * lamps)] for number in numbers]
    return top, rows


def read_turn_limits():
    """Returns the shortest and longest turns that the table's header allows."""
    return struct.unpack_from("<II", open("out.slots", "rb").read(), 8)


def read_preview():
    """Returns a function from x and y to the pixel's color, as in a picture file."""
    data = open("out.png", "rb").read()
    assert data[:8] == b"\x89PNG\r\n\x1a\n"
    at, chunks = 8, {}
    while at < len(data):
        (size,) = struct.unpack_from(">I", data, at)
        chunk = data[at + 4 : at + 8 + size]
        assert struct.unpack_from(">I", data, at + 8 + size) == (zlib.crc32(chunk),)
        chunks[chunk[:4]] = chunks.get(chunk[:4], b"") + chunk[4:]
        at += size + 12
    width, height = struct.unpack_from(">II", chunks[b"IHDR"])
    pixels, stride = zlib.decompress(chunks[b"IDAT"]), 1 + 3 * width
    assert len(pixels) == height * stride and not any(pixels[::stride])
    return lambda x, y: pixels[y * stride + 1 + 3 * x : y * stride + 4 + 3 * x].hex()
