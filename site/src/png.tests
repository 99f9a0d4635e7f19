// Reads the kind of PNG that a canvas writes, so that a test can look at a download.
import test_tabs { TestColor }

pub type Png { pub readonly width: Int, pub readonly height: Int, pixels: List<u8> }

pub fn Png.new(file: [u8]) -> Png {
  // It has 8 bits each of red, green, blue and opacity, and isn't interlaced.
  expect file[1..4] == "PNG".bytes and file[24..29] == [8, 6, 0, 0, 0]
  (width, height) = (number_at(file, 16), number_at(file, 20))
  var packed = List<u8>(), at = 8
  while at < file.size {
    end = at + 8 + number_at(file, at)
    if file[at + 4..at + 8] == "IDAT".bytes { packed.extend(file[at + 8..end]) }
    at = end + 4
  }

  Png { width, height, pixels: unfilter(inflate(packed[2..]), 4 * width) }
}

pub fn Png.color_at(self, x: Int, y: Int) -> TestColor {
  at = 4 * (y * @width + x)
  TestColor { r: @pixels[at], g: @pixels[at + 1], b: @pixels[at + 2], a: @pixels[at + 3] }
}

fn number_at(file: [u8], at: Int) -> Int { Int(file.be32(at) else panic("it's cut short")) }

fn unfilter(rows: [u8], row_size: Int) -> List<u8> {
  var pixels = List<u8>()
  for row in rows.chunks(row_size + 1) {
    for i, byte in row[1..] {
      at = pixels.size
      left = if i >= 4 { Int(pixels[at - 4]) } else { 0 }
      up = if at >= row_size { Int(pixels[at - row_size]) } else { 0 }
      corner = if i >= 4 and at >= row_size { Int(pixels[at - row_size - 4]) } else { 0 }
      guess = match row[0] {
        0 => 0
        1 => left
        2 => up
        3 => (left + up) / 2
        else => [left, up, corner].min_by(near => (left + up - corner - near).abs()) else 0
      }

      pixels.push(u8.wrap(guess + byte))
    }
  }

  pixels
}

type Bits { bytes: [u8], at: Int = 0 }

fn Bits.number(edit self, count: Int) -> Int {
  var number = 0
  for i in 0..count {
    number += ((Int(@bytes[@at / 8]) >> (@at % 8)) & 1) << i
    @at += 1
  }

  number
}

// A Huffman code, as the symbols of each length.
type Code = List<List<Int>>

fn code_of(lengths: [Int]) -> Code {
  var code: Code = List.filled(16, List<Int>())
  for symbol, length in lengths { code[length].push(symbol) }

  code
}

fn Bits.symbol(edit self, code: Code) -> Int {
  var rank = 0
  for symbols in code[1..] {
    rank = 2 * rank + @number(1)
    if rank < symbols.size { return symbols[rank] }
    rank -= symbols.size
  }

  panic("that's no symbol")
}

fn Bits.codes(edit self) -> (Code, Code) {
  (letters, distances, sizes) = (257 + @number(5), 1 + @number(5), 4 + @number(4))
  order = [16, 17, 18, 0, 8, 7, 9, 6, 10, 5, 11, 4, 12, 3, 13, 2, 14, 1, 15]
  var size_lengths = List.filled(19, 0), lengths = List<Int>()
  for symbol in order[..sizes] { size_lengths[symbol] = @number(3) }

  size_code = code_of(size_lengths)
  while lengths.size < letters + distances {
    match @symbol(size_code) {
      16 => lengths.grow_by(3 + @number(2), lengths[lengths.size - 1])
      17 => lengths.grow_by(3 + @number(3), 0)
      18 => lengths.grow_by(11 + @number(7), 0)
      length => lengths.push(length)
    }
  }

  (code_of(lengths[..letters]), code_of(lengths[letters..]))
}

// Lengths and distances both go up in groups of symbols, each with one more extra bit.
fn Bits.amount(edit self, symbol: Int, group: Int) -> Int {
  if symbol < group { return symbol }
  extra = symbol / group - 1
  ((group + symbol % group) << extra) + @number(extra)
}

fn Bits.unpack(edit self, letters: Code, distances: Code, edit out: List<u8>) {
  loop {
    symbol = @symbol(letters)
    if symbol == 256 { return }
    if symbol < 256 {
      out.push(u8(symbol))
      continue
    }

    length = if symbol == 285 { 258 } else { 3 + @amount(symbol - 257, 4) }
    distance_symbol = @symbol(distances)
    distance = 1 + @amount(distance_symbol, 2)
    for _ in 0..length { out.push(out[out.size - distance]) }
  }
}

fn Bits.copy_block(edit self, edit out: List<u8>) {
  @at = @at.ceil_div(8) * 8
  size = @number(32) & 0xffff
  for _ in 0..size { out.push(u8(@number(8))) }
}

const fixed_lengths =
  [(144, 8), (112, 9), (24, 7), (8, 8)].flat_map(((count, length)) => List.filled(count, length))

// This follows RFC 1951.
fn inflate(packed: [u8]) -> List<u8> {
  var bits = Bits { bytes: packed }, out = List<u8>()
  loop {
    is_last = bits.number(1) == 1
    match bits.number(2) {
      0 => bits.copy_block(edit out)
      1 => bits.unpack(code_of(fixed_lengths), code_of(List.filled(32, 5)), edit out)
      else => {
        (letters, distances) = bits.codes()
        bits.unpack(letters, distances, edit out)
      }
    }

    if is_last { return out }
  }
}
