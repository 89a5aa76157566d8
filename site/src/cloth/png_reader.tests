// Reads a PNG's pixels, so that tests can look at the file that gets printed. It takes the kinds
// that a canvas writes, and panics at any other, or at a wrong checksum.
import codec
import crc

pub type Bitmap {
  pub readonly width: Int,
  pub readonly height: Int,
  channels: Int,
  bytes: List<u8>,
}

// Red, green, blue and opacity.
pub fn Bitmap.at(self, x: Int, y: Int) -> [Int; 4] {
  at = (y * @width + x) * @channels
  [@bytes[at], @bytes[at + 1], @bytes[at + 2], if @channels == 4 { @bytes[at + 3] } else { 255 }]
}

pub fn read_png(file: [u8]) -> Bitmap {
  var compressed = List<u8>(), at = 8
  while at < file.size {
    end = at + 8 + word(file, at)
    if word(file, end) != crc.crc32(0, file[at + 4..end]) { panic("a chunk is damaged") }
    if file[at + 4..].starts_with("IDAT") { compressed.extend(file[at + 8..end]) }
    at = end + 4
  }

  (width, height) = (word(file, 16), word(file, 20))
  channels = match file[24..29] {
    [8, 2, 0, 0, 0] => 3
    [8, 6, 0, 0, 0] => 4
    else => panic("a canvas writes plain 8-bit color")
  }

  Bitmap { width, height, channels, bytes: unfilter(inflate(compressed[2..]), width, channels) }
}

fn word(file: [u8], at: Int) -> Int { file.be32(at) else panic("the file is cut short") }

// Each row's bytes are differences from a guess, and its first byte says which guess.
fn unfilter(rows: [u8], width: Int, channels: Int) -> List<u8> {
  stride = width * channels
  var bytes = List<u8>()
  for row in rows.chunks(stride + 1) {
    for column in 0..stride {
      at = bytes.size
      left = if column >= channels { Int(bytes[at - channels]) } else { 0 }
      up = if at >= stride { Int(bytes[at - stride]) } else { 0 }
      corner = if column >= channels and at >= stride {
        Int(bytes[at - stride - channels])
      } else {
        0
      }

      bytes.push(row[column + 1] +% u8(guess(row[0], left, up, corner)))
    }
  }

  bytes
}

fn guess(filter: u8, left: Int, up: Int, corner: Int) -> Int {
  match filter {
    0 => 0
    1 => left
    2 => up
    3 => (left + up) / 2
    4 => [left, up, corner].min_by(near => (left + up - corner - near).abs())
      else panic("there are three")
    else => panic("there are five filters")
  }
}

// The rest is DEFLATE, as RFC 1951 has it.
type Bits { bytes: [u8], used: Int = 0 }

fn Bits.next(edit self, count: Int) -> Int {
  var number = 0
  for place in 0..count {
    number += ((Int(@bytes[@used / 8]) >> (@used % 8)) & 1) << place
    @used += 1
  }

  number
}

// The symbols whose codes are one bit long, then two, and so on.
type Code = List<List<Int>>

fn code_of(lengths: [Int]) -> Code {
  var code = List.filled(15, List<Int>())
  for symbol, length in lengths {
    if length > 0 { code[length - 1].push(symbol) }
  }

  code
}

fn Bits.symbol(edit self, code: Code) -> Int {
  var rank = 0
  for symbols in code {
    rank = 2 * rank + @next(1)
    if rank < symbols.size { return symbols[rank] }
    rank -= symbols.size
  }

  panic("no symbol has this code")
}

fn inflate(bytes: [u8]) -> List<u8> {
  var bits = Bits { bytes }, output = List<u8>()
  loop {
    is_last = bits.next(1) == 1
    match bits.next(2) {
      0 => bits.stored_block(edit output)
      1 => bits.coded_block(fixed_codes(), edit output)
      2 => {
        codes = bits.listed_codes()
        bits.coded_block(codes, edit output)
      }
      else => panic("there are three kinds of block")
    }

    if is_last { return output }
  }
}

fn Bits.stored_block(edit self, edit output: List<u8>) {
  @used = @used.round_up(8)
  size = @next(32) & 0xffff
  for _ in 0..size { output.push(u8(@next(8))) }
}

data Codes { literals: Code, distances: Code }

fn fixed_codes() -> Codes {
  lengths =
    [(144, 8), (112, 9), (24, 7), (8, 8)].flat_map(((count, bits)) => List.filled(count, bits))
  Codes { literals: code_of(lengths), distances: code_of(List.filled(30, 5)) }
}

const length_order = [16, 17, 18, 0, 8, 7, 9, 6, 10, 5, 11, 4, 12, 3, 13, 2, 14, 1, 15]

fn Bits.listed_codes(edit self) -> Codes {
  literals = @next(5) + 257
  distances = @next(5) + 1
  listed = @next(4) + 4
  var first_lengths = [0; 19], lengths = List<Int>()
  for symbol in length_order[..listed] { first_lengths[symbol] = @next(3) }

  code = code_of(first_lengths)
  while lengths.size < literals + distances {
    (length, times) = match @symbol(code) {
      16 => (lengths[lengths.size - 1], 3 + @next(2))
      17 => (0, 3 + @next(3))
      18 => (0, 11 + @next(7))
      single => (single, 1)
    }

    lengths.grow_by(times, length)
  }

  Codes { literals: code_of(lengths[..literals]), distances: code_of(lengths[literals..]) }
}

fn Bits.coded_block(edit self, codes: Codes, edit output: List<u8>) {
  loop {
    symbol = @symbol(codes.literals)
    if symbol == 256 { return }
    if symbol < 256 {
      output.push(u8(symbol))
      continue
    }

    length = if symbol == 285 { 258 } else { 3 + @amount(symbol - 257, 4) }
    distance_symbol = @symbol(codes.distances)
    distance = 1 + @amount(distance_symbol, 2)
    for _ in 0..length { output.push(output[output.size - distance]) }
  }
}

// After the first two groups of symbols, each group takes one more extra bit than the one before.
fn Bits.amount(edit self, symbol: Int, group: Int) -> Int {
  if symbol < group { return symbol }
  extra = symbol / group - 1
  ((group + symbol % group) << extra) + @next(extra)
}

fn from_hex(digits: Str) -> List<u8> { codec.from_hex(digits) else panic("these are hex digits") }

test "each kind of block that zlib writes is read back" {
  expect inflate(from_hex("010300fcff6e6170")) == "nap".bytes
  expect inflate(from_hex("cb4b2c50c8436000")) == "nap nap nap nap".bytes
  expect inflate(from_hex("05c1010100000080909f4db13e902241254a151a"))
    == "zzzZzZZzzZzZzzzzZZZzZzzZZzZZZZzzzZ".bytes
}

expect unfilter([0, 5, 9, 1, 2, 255, 2, 1, 1, 3, 7, 0, 4, 1, 0], 2, 1)
  == [5, 9, 2, 1, 3, 2, 8, 5, 9, 5]
