// Reads the words of a text mesh quickly. It accepts only what the plain readers would, and gives
// up on anything else.
//
// A word can't be found until the one before it has been, which keeps a processor waiting. So SIMD
// first finds where they all start, and later reads the numbers among them, 16 at a time.
import masks
import ./batch { lanes }

// A text has to end in this many newlines, so that a word can be loaded without looking for its
// end.
pub const padding = 128

// Whether a CR without an LF ends a line, which `Words` would take for a space.
pub simd fn has_lone_return(text: [u8]) -> Bool {
  var found: u8 = 0
  for i in 1..text.size { found |= u8((text[i - 1] == '\r') & (text[i] != '\n')) }
  found != 0
}

// A place among a text's words. Each newline counts as a word.
pub type Words { text: [u8], starts: List<u32>, at: Size, end: Size }

// Returns where each word starts, up to and including the padding's first newline.
simd fn word_starts(text: [u8], from: Size) -> List<u32> {
  require text.size <= u32.max_value()

  var starts = List.filled(text.size / 4, u32(0)), count: Size = 0, follows_space: u64 = 1
  for first in from..=text.size - padding by 64 {
    bytes = text[first..][..64]
    newlines = masks.bitmask_x64(k => bytes[k] == '\n')
    spaces = newlines | masks.bitmask_x64(k => {
      (bytes[k] == ' ') | (bytes[k] == '\t') | (bytes[k] == '\r') | (bytes[k] == 12)
    })

    var left = newlines | (~spaces & ((spaces <<% 1) | follows_space))
    follows_space = spaces >> 63
    if count + 72 > starts.size { starts.grow_by(starts.size + 72, 0) }

    // Storing 12 whether or not there are so many saves a branch that's hard to predict.
    var to = count
    count += left.count_ones()
    loop {
      edit room = starts[to..][..12]
      for k in 0..12 {
        room[k] = u32(first + left.trailing_zeros())
        left &= left -% 1
      }

      to += 12
      if left == 0 { break }
    }
  }

  starts.truncate(count)
  starts
}

pub fn Words.new(text: [u8], from: Size) -> Words {
  starts = word_starts(text, min(from, text.size - padding))
  Words {
    text,
    end: starts.partition_point(start => Int(start) < text.size - padding),
    starts,
    at: 0,
  }
}

// Where the next word is in the text.
pub inline fn Words.offset(self) -> Size { Int(@starts[@at]) }

pub inline fn Words.byte(self, at: Size) -> u8 { @text[@offset() + at] }
pub inline fn Words.is_at_end(self) -> Bool { @at >= @end }
pub inline fn Words.is_at_newline(self) -> Bool { @byte(0) == '\n' }
pub inline fn Words.skip(edit self) { @at += 1 }

// Stops at the line's newline, and returns how many words it passed over.
pub inline fn Words.skip_line(edit self) -> Int {
  first = @at
  while not @is_at_newline() { @at += 1 }
  @at - first
}

pub inline fn Words.skip_newlines(edit self) {
  while @is_at_newline() and not @is_at_end() { @at += 1 }
}

// Whether the next word is that one, in either case. It has to be up to 8 small letters.
pub inline fn Words.is_at(self, word: Str) -> Bool {
  letters = @text.load_le64(@offset()) | 0x2020_2020_2020_2020
  ones = u64.max_value() >> (64 - 8 * word.size)
  letters & ones == word.bytes.load_le64_padded() and @byte(word.size).is_space()
}

// Passes over three words and notes where they start, unless the line ends first.
pub inline fn Words.take_three(edit self, edit starts: List<u32>) -> Bool {
  for _ in 0..3 {
    if @is_at_newline() { return false }
    starts.push(@starts[@at])
    @at += 1
  }

  true
}

// Passes over the rest of the line's words, notes where they start, and returns their count.
pub inline fn Words.take_rest(edit self, edit starts: List<u32>) -> Int {
  first = @at
  while not @is_at_newline() {
    starts.push(@starts[@at])
    @at += 1
  }

  @at - first
}

// Returns the value and the count of the digits that the next word begins with, up to 8 of them.
pub inline fn Words.leading_digits(self) -> (u32, Size) {
  digits = @text.load_le64(@offset()) ^ 0x3030_3030_3030_3030

  // Only a byte that isn't a digit can carry into the next.
  others = ((digits +% 0x7676_7676_7676_7676) | digits) & 0x8080_8080_8080_8080
  count = others.trailing_zeros() / 8
  if count == 0 { return (0, 0) }

  // Neighbors are joined into pairs, fours and then all eight. What overflows is never needed.
  ones = digits <<% (64 - 8 * count)
  pairs = ((ones *% (10 * 256 + 1)) >> 8) & 0x00ff_00ff_00ff_00ff
  fours = ((pairs *% (100 * 65_536 + 1)) >> 16) & 0x0000_ffff_0000_ffff
  (u32((fours *% (10_000 * (1 << 32) + 1)) >> 32), count)
}

// Returns what `to_f32` makes of the word at each start, or none if any isn't a number.
pub fn numbers_at(text: [u8], starts: [u32]) -> List<F32>? {
  var numbers = List.filled(starts.size.round_up(lanes), F32(0))
  read_usual_numbers(text, starts, edit numbers)
  numbers.truncate(starts.size)
  if not numbers.any(number => number.is_nan()) { return numbers }

  for i, edit number in numbers {
    rest = text[Int(starts[i])..]
    if number.is_nan() { number = try (try rest.words().first()).to_f32() }
  }

  numbers
}

// The most digits and points that are read before an exponent.
const max_digits = 20

// With that many digits, this keeps a number in an F32's normal range.
const max_power = 18

inline fn is_space(byte: u32) -> Bool {
  (byte == 32) | (byte == 9) | (byte == 10) | (byte == 12) | (byte == 13)
}

// Returns the four bytes at `at` in each lane, from rows that each hold the next four.
inline fn four_at(rows: [[u32; lanes]; lanes], at: Size, k: batch.Lane) -> u32 {
  shift = 8 * (at % 4)
  if shift == 0 {
    rows[at / 4][k]
  } else {
    (rows[at / 4][k] >> shift) | (rows[at / 4 + 1][k] <<% (32 - shift))
  }
}

// Reads numbers such as -1.25 and 1.25e-01, one in each lane. Any other word becomes NaN.
simd fn read_usual_numbers(text: [u8], starts: [u32], edit numbers: [F32]) {
  for first in 0..starts.size by lanes {
    var words = [[u32(0); lanes]; lanes], minuses: u32 = 0
    for w in 0..lanes {
      start = Int(starts[min(first + w, starts.size - 1)])
      is_negative = text[start] == '-'
      minuses |= u32(is_negative) << w
      bytes = text[start + Int(is_negative)..][..4 * lanes]
      for k in 0..lanes { words[w][k] = bytes.load_le32(4 * k) }
    }

    // A lane is live until its digits end. `tail` and `beyond` are then the next eight bytes.
    rows = batch.transposed(words)
    var digits = [0.0; lanes], live = [u32(1); lanes], has_point = [u32(0); lanes]
    var count = [u32(0); lanes], places = [u32(0); lanes]
    var tail = [u32(0); lanes], beyond = [u32(0); lanes]
    for at in 0..=max_digits {
      var digit = [u32(0); lanes], is_digit = [u32(0); lanes]
      for k in 0..lanes {
        four = four_at(rows, at, k)
        tail[k] = if live[k] != 0 { four } else { tail[k] }
        beyond[k] = if live[k] != 0 { four_at(rows, at + 4, k) } else { beyond[k] }
        digit[k] = (four & 255) -% 48
        is_digit[k] = if digit[k] < 10 { live[k] } else { 0 }
        is_point = if four & 255 == 46 { live[k] & ~has_point[k] } else { 0 }
        count[k] += is_digit[k]
        places[k] += is_digit[k] & has_point[k]
        has_point[k] |= is_point
        live[k] = is_digit[k] | is_point
      }

      if masks.bitmask_x16(k => live[k] != 0) == 0 { break }
      for k in 0..lanes {
        longer = digits[k].mul_add(10.0, F64(i32.wrap(digit[k])))
        digits[k] = if is_digit[k] != 0 { longer } else { digits[k] }
      }
    }

    var power = [i32(0); lanes], is_usual = [u32(0); lanes]
    for k in 0..lanes {
      (exponent, is_whole_word) = exponent_of(tail[k], beyond[k])
      power[k] = exponent -% i32(places[k])
      is_in_range = (power[k] >= -max_power) & (power[k] <= max_power)
      is_usual[k] = u32(is_whole_word & is_in_range & (live[k] == 0) & (count[k] != 0))
    }

    edit out = numbers[first..][..lanes]
    for k in 0..lanes {
      size = if is_usual[k] != 0 { scaled(digits[k], power[k]) } else { F32.nan() }
      out[k] = if (minuses >> k) & 1 == 1 { -size } else { size }
    }
  }
}

// Returns the exponent in the bytes after a number's digits, and whether the word then ends. It may
// have none, or else a sign and two or three digits.
inline fn exponent_of(tail: u32, beyond: u32) -> (i32, Bool) {
  (letter, sign) = (tail & 255, (tail >> 8) & 255)
  (first, second, third) = (((tail >> 16) & 255) -% 48, (tail >> 24) -% 48, (beyond & 255) -% 48)
  has_exponent = (letter | 32 == 101) & ((sign == 43) | (sign == 45)) & (first < 10) & (second < 10)
  two = first *% 10 +% second
  size = i32.wrap(if third < 10 { two *% 10 +% third } else { two })
  after = if third < 10 { (beyond >> 8) & 255 } else { beyond & 255 }
  signed = if sign == 45 { 0 -% size } else { size }
  (if has_exponent { signed } else { 0 }, is_space(if has_exponent { after } else { letter }))
}

// Returns the nearest F32 to `digits` times that power of ten, or NaN if it's too close to call.
inline fn scaled(digits: F64, power: i32) -> F32 {
  size = if power < 0 { 0 -% power } else { power }
  var factor = 1.0, square = 10.0
  for bit in 0..5 {
    factor *= if (size >> bit) & 1 == 1 { square } else { 1.0 }
    square *= square
  }

  // The factor is exact, and `digits` has been rounded a few times at most.
  near = if power < 0 { digits / factor } else { digits * factor }
  (lower, upper) = (F32(near * (1.0 - 1e-14)), F32(near * (1.0 + 1e-14)))
  if lower == upper { lower } else { F32.nan() }
}
