import codec

// From the table in RFC 1951, for the symbols from 257 on.
const base_lengths = [
  3, 4, 5, 6, 7, 8, 9, 10, 11, 13, 15, 17, 19, 23, 27, 31, 35, 43, 51, 59, 67, 83, 99, 115, 131,
  163, 195, 227, 258,
]

const extra_bit_counts = [
  0, 0, 0, 0, 0, 0, 0, 0, 1, 1, 1, 1, 2, 2, 2, 2, 3, 3, 3, 3, 4, 4, 4, 4, 5, 5, 5, 5, 0,
]

fn read_symbol(edit bits: low_bits.Reader) -> Int {
  var code = 0
  for _ in 0..7 { code = code * 2 + bits.unsigned(1) }
  if code < 24 { return 256 + code }

  code = code * 2 + bits.unsigned(1)
  if code < 192 { return code - 48 }
  if code < 200 { return 280 + code - 192 }
  144 + code * 2 + bits.unsigned(1) - 400
}

fn decompress(stream: [u8]) -> List<u8> {
  var bits = low_bits.reader(stream[2..]), out = List<u8>()
  bits.skip(3)
  loop {
    symbol = read_symbol(edit bits)
    if symbol == 256 { return out }
    if symbol < 256 {
      out.push(u8(symbol))
    } else {
      length = base_lengths[symbol - 257] + bits.unsigned(extra_bit_counts[symbol - 257])
      distance = bits.unsigned(5) + 1
      for _ in 0..length { out.push(out[out.size - distance]) }
    }
  }
}

fn adler32(bytes: [u8]) -> u32 {
  var a = 1, b = 0
  for byte in bytes {
    a = (a + byte) % 65_521
    b = (b + a) % 65_521
  }

  u32(b * 65_536 + a)
}

test "a run of any length reads back, with its checksum" {
  for length in 1..600 {
    pixels = List.filled(length, u8(length % 256)) + [200]
    stream = compress(Mask { width: length + 1, height: 1, pixels })
    expect decompress(stream) == [0] + pixels
    expect stream.be32(stream.size - 4) == adler32([0] + pixels)
  }
}

test "a small file is the same as one made with zlib" {
  file = encode(Mask { width: 2, height: 2, pixels: [7, 255, 128, 9] }, 300)
  expect codec.hex(file)
    == "89504e470d0a1a0a0000000d494844520000000200000002080000000057dd52f8"
      + "000000097048597300002e2300002e230178a53f76"
      + "0000000e4944415478016360ffcfd0c00900052e019003bfc5f80000000049454e44ae426082"
}
