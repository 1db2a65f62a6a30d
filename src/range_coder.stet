// An adaptive binary range coder, in the style of LZMA's. It codes a likely value in a small
// fraction of a bit, which suits heights that are nearly always predicted well.

const chance_bits = 12
const certain = 1 << chance_bits
const even = certain / 2
const learning_shift = 5
const min_range = 1 << 24

// Numbers have at most this many bits, apart from their signs.
pub const max_width = 48

// No chance gets within 31/4096 of certainty, so each number takes more than 1/800 of a byte. A
// reader can use that to refuse a count that its input is too short for.
pub const max_numbers_per_byte = 800

pub data Damaged {}

// The chance that the next bit is 0, out of `certain`.
type Chance = u32 where 0 < it < certain

// What has been learned about one kind of number. A number is coded as its width in unary, then its
// sign, then the bits below its highest. Only the first of those is worth predicting.
pub type Odds {
  is_wider: [Chance; max_width] = [even; max_width],
  second_bit: [Chance; max_width + 1] = [even; max_width + 1],
  is_negative: Chance = even,
}

pub fn Odds.new() -> Odds { Odds {} }

inline fn learn(edit chance: Chance, bit: Bool) {
  if bit {
    chance -= chance >> learning_shift
  } else {
    chance += (certain - chance) >> learning_shift
  }
}

pub type Writer { bytes: List<u8> = [], low: u64 = 0, range: u32 = 0xffff_ffff }

pub fn Writer.new() -> Writer { Writer {} }

pub fn Writer.put(edit self, edit odds: Odds, number: Int) {
  require -(1 << max_width) < number < 1 << max_width

  size = u64(number.abs())
  width = size.bit_width()
  for at in 0..width { @put_bit(edit odds.is_wider[at], true) }
  if width < max_width { @put_bit(edit odds.is_wider[width], false) }
  if width == 0 { return }
  @put_bit(edit odds.is_negative, number < 0)
  if width == 1 { return }
  @put_bit(edit odds.second_bit[width], (size >> (width - 2)) & 1 == 1)
  for at in reverse 0..width - 2 { @narrow(@range >> 1, (size >> at) & 1 == 1) }
}

// Returns how many bytes it has so far. That never falls.
pub fn Writer.size(self) -> Size { @bytes.size }

pub fn Writer.finish(take self) -> List<u8> {
  var bytes = take @bytes
  bytes.put_be32(u32(@low))
  bytes
}

inline fn Writer.put_bit(edit self, edit chance: Chance, bit: Bool) {
  @narrow((@range >> chance_bits) * chance, bit)
  learn(edit chance, bit)
}

// Keeps the part of the range that's below `split` for a 0, and the rest for a 1.
inline fn Writer.narrow(edit self, split: u32, bit: Bool) {
  if bit { (@low, @range) = (@low + split, @range - split) } else { @range = split }
  if @low >= 1 << 32 { @carry() }
  while @range < min_range {
    @bytes.push(u8(@low >> 24))
    (@low, @range) = ((@low & 0xff_ffff) << 8, @range << 8)
  }
}

fn Writer.carry(edit self) {
  @low -= 1 << 32
  for at in reverse 0..@bytes.size {
    @bytes[at] = @bytes[at] +% 1
    if @bytes[at] != 0 { break }
  }
}

// `code` is how far the input's value is above the bottom of the range.
pub type Reader { rest: [u8], code: u32, range: u32 = 0xffff_ffff }
  claim @code < @range

pub fn Reader.new(bytes: [u8]) -> Reader {
  code = bytes.be32(0) else fail Damaged {}
  if code == 0xffff_ffff { fail Damaged {} }
  Reader { rest: bytes[4..], code }
}

pub fn Reader.get(edit self, edit odds: Odds) -> Int {
  claim never panics
  claim if succeeds { -(1 << max_width) < result < 1 << max_width }

  var width = 0
  while width < max_width and @get_bit(edit odds.is_wider[width]) { width += 1 }
  if width == 0 { return 0 }
  is_negative = @get_bit(edit odds.is_negative)
  var low_bits = 0
  if width > 1 {
    low_bits = Int(@get_bit(edit odds.second_bit[width])) << (width - 2)
  }

  for at in reverse 0..width - 2 { low_bits |= Int(@narrow(@range >> 1)) << at }
  size = (1 << (width - 1)) | low_bits
  if is_negative { -size } else { size }
}

// Fails unless the input ended just where a writer would have ended it.
pub fn Reader.finish(self) {
  if not @rest.is_empty() or @code != 0 { fail Damaged {} }
}

inline fn Reader.get_bit(edit self, edit chance: Chance) -> Bool {
  bit = @narrow((@range >> chance_bits) * chance)
  learn(edit chance, bit)
  bit
}

inline fn Reader.narrow(edit self, split: u32) -> Bool {
  bit = @code >= split
  if bit { (@code, @range) = (@code - split, @range - split) } else { @range = split }
  while @range < min_range {
    byte = @rest.first() else fail Damaged {}
    (@code, @range) = ((@code << 8) | byte, @range << 8)
    @rest = @rest[1..]
  }

  bit
}
