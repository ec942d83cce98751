// Writes a mask as an 8-bit gray PNG file.
//
// A mask is nearly all long runs of one value. So the compressor only looks for those, and writes
// them with DEFLATE's fixed codes (RFC 1951).
import crc
import cursor/low_bits
import ./mask { Mask }

pub type Dpi = Int where 1 <= it <= 100_000

const signature: [u8; 8] = [0x89, 'P', 'N', 'G', '\r', '\n', 0x1a, '\n']
const max_chunk_size = 1 << 20
const adler_modulus = 65_521
const shortest_copy = 3
const longest_copy = 258
const end_of_block = 256

pub fn encode(picture: Mask, dpi: Dpi) -> List<u8> {
  var header = List<u8>()
  header.put_be32(u32(picture.width))
  header.put_be32(u32(picture.height))
  header.extend([8, 0, 0, 0, 0])  // 8 bits of gray, the standard methods, and no interlacing

  pixels_per_meter = u32((dpi * 10_000 + 127) / 254)
  var resolution = List<u8>()
  resolution.put_be32(pixels_per_meter)
  resolution.put_be32(pixels_per_meter)
  resolution.push(1)  // The unit is the meter.

  var file = List<u8>()
  file.extend(signature)
  add_chunk(edit file, "IHDR", header)
  add_chunk(edit file, "pHYs", resolution)
  compressed = compress(picture)
  for part in compressed.chunks(max_chunk_size) { add_chunk(edit file, "IDAT", part) }
  add_chunk(edit file, "IEND", [])
  file
}

fn add_chunk(edit file: List<u8>, kind: Str, body: [u8]) {
  file.put_be32(u32(body.size))
  file.extend(kind)
  file.extend(body)
  file.put_be32(crc.crc32(crc.crc32(0, kind), body))
}

// The two sums make up the Adler-32 checksum of the bytes so far.
type Compressor { bits: low_bits.Writer, sum: Int = 1, sum_of_sums: Int = 0 }

fn compress(picture: Mask) -> List<u8> {
  var compressor = Compressor { bits: low_bits.Writer.append_to([0x78, 0x01]) }
  compressor.bits.put(0b011, 3)  // There's one block, and it has the fixed codes.
  for y in 0..picture.height {
    compressor.add_run(0, 1)  // The row isn't filtered.
    var rest = picture.row(y)
    while rest.first() is some(value) {
      run = rest.find_where(pixel => pixel != value) else rest.size
      compressor.add_run(value, run)
      rest = rest[run..]
    }
  }

  compressor.add_symbol(end_of_block)
  checksum = u32((compressor.sum_of_sums << 16) | compressor.sum)
  var stream = (take compressor.bits).finish()
  stream.put_be32(checksum)
  stream
}

fn Compressor.add_run(edit self, value: u8, count: Int) {
  @sum_of_sums = (@sum_of_sums + count * @sum + count * (count + 1) / 2 * value) % adler_modulus
  @sum = (@sum + count * value) % adler_modulus

  @add_symbol(value)
  var left = count - 1
  while left >= shortest_copy {
    length = min(left, longest_copy)
    @add_copy(length)
    left -= length
  }

  for _ in 0..left { @add_symbol(value) }
}

// Repeats the last byte. Each doubling of the length has four symbols, and one more extra bit.
fn Compressor.add_copy(edit self, length: Int) {
  require shortest_copy <= length <= longest_copy

  if length == longest_copy {
    @add_symbol(285)
  } else {
    excess = length - shortest_copy
    extra_bits = max(u64(excess).bit_width() - 3, 0)
    @add_symbol(257 + 4 * extra_bits + (excess >> extra_bits))
    @bits.put(excess, extra_bits)
  }

  @bits.put(0, 5)  // The distance is 1.
}

fn Compressor.add_symbol(edit self, symbol: Int) {
  (code, size) = match symbol {
    0..=143 => (0x30 + symbol, 8)
    144..=255 => (0x190 + symbol - 144, 9)
    256..=279 => (symbol - 256, 7)
    else => (0xc0 + symbol - 280, 8)
  }

  // Unlike DEFLATE's other fields, a code starts with its highest bit.
  @bits.put(Int(u32(code).reverse_bits() >> (32 - size)), size)
}
