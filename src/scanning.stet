// Reads the words of a text mesh quickly. It accepts only what the plain readers would, and gives
// up on anything else.
import masks
import vectors { vec3 }
import ./mesh { Point }

// A text has to end in this many newlines, so that a word can be loaded without looking for its
// end.
pub const padding = 64

pub type Cursor { text: [u8], pub at: Size = 0 }

pub inline fn Cursor.new(text: [u8], at: Size) -> Cursor { Cursor { text, at } }

pub inline fn Cursor.byte(self) -> u8 { @text[@at] }

const space = ascii_set(" \t\r\n\u{c}")
const blank = ascii_set(" \t\r\u{c}")

pub inline fn Cursor.is_at_space(self) -> Bool { space.has(@byte()) }

// Stops at the end of the line.
pub inline fn Cursor.skip_blanks(edit self) {
  while blank.has(@byte()) { @at += 1 }
}

// Passes over newlines too, but not into the padding.
pub inline fn Cursor.skip_spaces(edit self) {
  while @is_at_space() and @at < @text.size - padding { @at += 1 }
}

pub inline fn Cursor.skip_word(edit self) {
  while not @is_at_space() { @at += 1 }
}

// Stops at the line's newline.
pub inline fn Cursor.skip_line(edit self) {
  while @byte() != '\n' {
    next = @text[@at..][..64]
    newlines = masks.bitmask_x64(k => next[k] == '\n')
    if newlines != 0 {
      @at += masks.first_set_bit(newlines)
      return
    }

    @at += 64
  }
}

// Passes over the word if it's next, in either case. It has to be up to 8 small letters.
pub inline fn Cursor.take_keyword(edit self, word: Str) -> Bool {
  ones = u64.max_value() >> (64 - 8 * word.size)
  if (@text.load_le64(@at) | 0x2020_2020_2020_2020) & ones != word.bytes.load_le64_padded() {
    return false
  }

  if not space.has(@text[@at + word.size]) { return false }
  @at += word.size
  true
}

// Passes over up to 8 digits, and returns their value and their count.
pub inline fn Cursor.take_digits(edit self) -> (u64, Int) {
  digits = @text.load_le64(@at) ^ 0x3030_3030_3030_3030

  // Only a byte that isn't a digit can carry into the next.
  others = ((digits +% 0x7676_7676_7676_7676) | digits) & 0x8080_8080_8080_8080
  count = others.trailing_zeros() / 8
  if count == 0 { return (0, 0) }
  @at += count

  // Neighbors are joined into pairs, fours and then all eight. What overflows is never needed.
  ones = digits <<% (64 - 8 * count)
  pairs = ((ones *% (10 * 256 + 1)) >> 8) & 0x00ff_00ff_00ff_00ff
  fours = ((pairs *% (100 * 65_536 + 1)) >> 16) & 0x0000_ffff_0000_ffff
  ((fours *% (10_000 * (1 << 32) + 1)) >> 32, count)
}

const max_power = 22
const whole_powers = List.filled_by(9, i => u64(10.pow(i)))

const powers = List.filled_by(2 * max_power + 1, i => {
  "1e{i - max_power}".to_float() else panic("that's a number")
})

// Passes over a word, and returns what `to_f32` would, or else NaN.
pub inline fn Cursor.take_number(edit self) -> F32 {
  start = @at
  is_negative = @byte() == '-'
  @at += Int(is_negative)
  first_digit = @at

  // The digits may overflow, but then there are too many to be used.
  var digits: u64 = 0, exponent = 0
  while @byte().is_digit() {
    digits = digits *% 10 +% u64(@byte() - '0')
    @at += 1
  }

  whole_count = @at - first_digit
  if @byte() == '.' {
    @at += 1
    loop {
      (more, count) = @take_digits()
      digits = digits *% whole_powers[count] +% more
      exponent -= count
      if count < 8 { break }
    }
  }

  digit_count = whole_count - exponent
  var has_exponent_digits = true
  if @byte() | 0x20 == 'e' {
    sign = @text[@at + 1]
    @at += 1 + Int((sign == '-') | (sign == '+'))
    has_exponent_digits = @byte().is_digit()
    var size = 0
    while @byte().is_digit() and size <= 99 {
      size = 10 * size + Int(@byte() - '0')
      @at += 1
    }

    exponent += size * (1 - 2 * Int(sign == '-'))
  }

  if 1 <= digit_count <= 18
      and -max_power <= exponent <= max_power
      and has_exponent_digits
      and @is_at_space() {
    // This is within 3 steps of an F64 from the exact number. So they round to the same F32, unless
    // it's about halfway between two.
    near = F64(Int.wrap(digits)) * powers[exponent + max_power]
    past_halfway = (near.bits() -% (1 << 28) +% 4) & ((1 << 29) - 1)
    if past_halfway > 8 and near < 1e38 {
      return F32.from_bits(F32(near).bits() | (u32(is_negative) << 31))
    }
  }

  @skip_word()
  @text[start..@at].to_f32() else F32.nan()
}

// Passes over three words on this line. The point isn't finite unless they're numbers.
pub inline fn Cursor.take_point(edit self) -> Point {
  var xyz = [F32(0); 3]
  for edit coordinate in xyz {
    @skip_blanks()
    coordinate = @take_number()
  }

  vec3(xyz[0], xyz[1], xyz[2])
}
