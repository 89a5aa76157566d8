// A browser's PNG doesn't say how large to print it, so this adds that.
import crc

// The resolution that fabric printers usually ask for.
pub const dots_per_inch = 150

// The signature and the header chunk always come first, and take this many bytes.
const header_size = 33

// Returns none if the bytes aren't a whole PNG. Any resolution that they had is replaced.
pub fn with_resolution(png: [u8]) -> List<u8>? {
  if png.size <= header_size { return none }
  var file = png[..header_size] + resolution_chunk(), at = header_size
  while at < png.size {
    // Besides its data, a chunk has a length, a name and a checksum, of four bytes each.
    end = at + 12 + Int(try png.be32(at))
    if end > png.size { return none }
    if not png[at + 4..].starts_with("pHYs") { file.extend(png[at..end]) }
    at = end
  }

  file
}

fn resolution_chunk() -> List<u8> {
  dots_per_meter = u32((dots_per_inch * 10_000 + 127) / 254)
  var chunk = List<u8>()
  chunk.put_be32(9)
  chunk.extend("pHYs")
  chunk.put_be32(dots_per_meter)
  chunk.put_be32(dots_per_meter)
  chunk.push(1)  // The unit is the meter.
  checksum = crc.crc32(0, chunk[4..])
  chunk.put_be32(checksum)
  chunk
}

test "the resolution goes after the header, and only once" {
  header = List.filled(header_size, u8(7))
  ending: List<u8> = [0, 0, 0, 0, 'I', 'E', 'N', 'D', 0xae, 0x42, 0x60, 0x82]
  expected = header + resolution_chunk() + ending
  expect with_resolution(header + ending) == expected and with_resolution(expected) == expected
  expect with_resolution(header + ending[..11]) is none
}

expect resolution_chunk().be32(8) == 5906 and resolution_chunk().be32(17) == 0x679fd252
