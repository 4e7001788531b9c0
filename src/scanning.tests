import sim

fn expect_agreement(word: Str) {
  text = concat([word, "\n".repeat(padding)])
  var cursor = Cursor(text, 0)
  expect cursor.take_number().bits() == (word.to_f32() else F32.nan()).bits()
  expect cursor.at == word.size
}

fn any_digits() -> Text {
  List.filled_by(sim.one_of([0, 1, 1, 2, 6, 7, 8, 9, 16, 21]), _ => "{Sim.below(10)}").join("")
}

test "any word is the number that the library makes of it" (_seed: u8) {
  for _ in 0..20 {
    sign = sim.one_of(["", "", "-", "+", "--"])
    fraction = sim.one_of(["", ".{any_digits()}", ".{any_digits()}"])
    exponent =
      sim.one_of(["", "e", "e-", "e+0{Sim.below(10)}", "E-{Sim.below(50)}", "e{any_digits()}"])
    expect_agreement(
      sign + any_digits() + fraction + exponent + sim.one_of(["", "", "", "#", ":", "é"])
    )
  }
}

test "a number that's nearly halfway between two F32s rounds the right way" (bits: u32) {
  below = F32.from_bits(0x3f80_0000 + bits % 0x0400_0000)
  halfway = (F64(below) + F64(F32.from_bits(below.bits() + 1))) / 2.0
  for places in [8, 14, 15, 17] { expect_agreement(halfway.to_fixed(places)) }
}

test "the edges of an F32's range" {
  expect_agreement(
    each(
      "-0",
      "-0.000000",
      "16777217",
      "1e-22",
      "340282356779733661e21",
      "999999999999999999e22",
      "nan",
    )
  )
}
