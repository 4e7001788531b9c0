import sim

fn expect_agreement(word: Str) {
  if word.is_empty() { return }
  text = concat(["7 ", word, "\n".repeat(padding)])
  found = numbers_at(text, [0, 2])
  expect found.map(numbers => numbers[1].bits()) == word.to_f32().map(number => number.bits())
}

test "the words are the library's, and the newlines" (kinds: List<u8>, from: u8) {
  text = kinds.repeat(5).map(kind => "ab \t\r\n\u{b}\u{c}".bytes[kind % 8])
  first = min(Int(from % 4), text.size)
  padded = concat([text, "\n".repeat(padding)])
  var words = Words(padded, first)
  for at in first..text.size {
    if text[at] == '\n' or (not text[at].is_space() and (at == first or text[at - 1].is_space())) {
      expect words.offset() == at and not words.is_at_end()
      words.skip()
    }
  }

  expect words.is_at_end() and words.offset() == text.size
}

test "numbers of different lengths share a row" {
  words = List.filled_by(37, i => (F64(i - 20).powi(3) / 7.0).to_fixed(i % 19))
  text = concat([words.join(" "), "\n".repeat(padding)])
  starts = List.filled_by(words.size, i => u32(words[..i].sum(word => word.size + 1)))
  expect numbers_at(text, starts) == words.filter_map(word => word.to_f32())
}

fn any_digits() -> Text {
  List.filled_by(sim.one_of([0, 1, 1, 2, 6, 7, 8, 9, 16, 21]), _ => "{Sim.below(10)}").join("")
}

test "any word is the number that the library makes of it" (_seed: u8) {
  for _ in 0..20 {
    sign = sim.one_of(["", "", "-", "+", "--"])
    fraction = sim.one_of(["", ".{any_digits()}", ".{any_digits()}"])
    exponent = sim.one_of([
      "",
      "e",
      "e-",
      "e+0{Sim.below(10)}",
      "E-{Sim.below(50)}",
      "e{any_digits()}",
      "e-0{Sim.below(30)}",
      "e,01",
    ])
    expect_agreement(
      sign + any_digits() + fraction + exponent + sim.one_of(["", "", "", "#", ":", "é"])
    )
  }
}

test "a number that's nearly halfway between two F32s rounds the right way" (bits: u32) {
  below = F32.from_bits(0x3f80_0000 + bits % 0x0400_0000)
  halfway = (F64(below) + F64(F32.from_bits(below.bits() + 1))) / 2.0
  for places in [8, 14, 15, 17] { expect_agreement(halfway.to_fixed(places)) }
}

test "the edges of an F32's range" {
  expect_agreement(
    each(
      "-0",
      "-0.000000",
      "16777217",
      "1e-18",
      "1e-22",
      "340282356779733661e21",
      "99999999999999999999e+18",
      "99999999999999999999e+19",
      "nan",
    )
  )
}
