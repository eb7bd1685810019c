// Whole numbers and fractions. Every denominator divides 120, so a number is held as a count of
// 120ths, and sums are exact.

pub const one = 120

// A value, in 120ths. Adjustments add up in 128 bits, which no chain of them can fill.
pub type Number = i128

pub const lowest = i128(Int.min_value()) * one
pub const highest = i128(Int.max_value()) * one

// A number in the range of 64-bit whole numbers, as each one that's set or added is.
pub type Amount = i128 where lowest <= it <= highest

// What a scaling multiplies by: above 0, and at most 1000.
pub type Factor = Int where 1 <= it <= 1000 * one

pub fn whole(n: Int) -> Amount { i128(n) * one }

pub fn rounds(factor: Factor) -> Bool { factor % one != 0 }

// Returns none if the result is outside the range of 64-bit whole numbers.
pub fn scale(number: Number, factor: Factor) -> Amount? {
  claim result == product(number, factor)
    or (result is none and is_too_large(product(number, factor)))

  // A whole factor is exact, and any other gives the largest whole number that isn't too much.
  claim if result is some(scaled) {
    if factor % 120 == 0 {
      scaled * 120 == number * factor
    } else {
      scaled % 120 == 0 and scaled * 120 <= number * factor < (scaled + 120) * 120
    }
  }

  exact = try number.checked_mul(factor)  // This is in 120ths of 120ths.
  Amount.of(if rounds(factor) { exact.floor_div(one * one) * one } else { exact / one })
}

// A scaling's result by the rule, however large it is.
pub spec fn product(number: Int, factor: Int) -> Int {
  if factor % 120 == 0 {
    number * (factor / 120)
  } else {
    (number * factor).floor_div(120 * 120) * 120
  }
}

pub spec fn is_too_large(number: Int) -> Bool {
  not -120 * (1 << 63) <= number <= 120 * ((1 << 63) - 1)
}

// Reads a whole number that fits in 64 bits, or a fraction.
pub fn parse(word: Str) -> Amount? {
  if word.to_int() is some(n) { whole(n) } else { parse_fraction(word) }
}

// A fraction has only one spelling, which is the one that it's printed with.
pub fn parse_fraction(word: Str) -> Amount? {
  (top, bottom) = word.cut('/')
  divisor = try (try bottom).to_int()
  if divisor <= 1 or one % divisor != 0 { return none }

  number = Amount(i128(try top.to_int()) * (one / divisor))
  if text(number) == word { number } else { none }
}

// Returns none for a sum that can't be set as a value, since `parse` couldn't read it back.
pub fn settable(number: Number) -> Amount? {
  claim if is_settable(number) { result == number } else { result is none }

  bottom = denominator(number)
  top = number / (one / bottom)
  prove top == number * bottom / 120 by { cases bottom }
  _ = try Int.of(top)
  Amount(number)
}

// Whether the number, or its numerator, fits in 64 bits.
pub spec fn is_settable(number: Int) -> Bool {
  -(1 << 63) <= number * lowest_denominator(number) / 120 < 1 << 63
}

// What's left of 120, which is 8 * 3 * 5, in lowest terms. It's 1 for a whole number.
pub fn denominator(number: Number) -> Int {
  claim result == lowest_denominator(number)

  left_over = Int(number.floor_mod(one))
  prove lowest_denominator(number) == lowest_denominator(left_over)
  twos = match left_over % 8 {
    0 => 1
    4 => 2
    2 | 6 => 4
    else => 8
  }

  threes = if left_over % 3 == 0 { 1 } else { 3 }
  fives = if left_over % 5 == 0 { 1 } else { 5 }
  bottom = twos * threes * fives
  prove bottom == lowest_denominator(left_over) by { cases left_over }
  bottom
}

pub fn text(number: Number) -> Text {
  claim result == written(number)

  bottom = denominator(number)
  top = number / (one / bottom)
  prove top == number * bottom / 120 by { cases bottom }
  if bottom == 1 { "{top}" } else { "{top}/{bottom}" }
}

pub spec fn written(number: Int) -> [u8] {
  bottom = lowest_denominator(number)
  if bottom == 1 {
    signed_decimal(number / 120)
  } else {
    signed_decimal(number * bottom / 120) + "/" + signed_decimal(bottom)
  }
}

// The least number of times that this has to be added up to make a whole number.
spec fn lowest_denominator(number: Int) -> Int {
  for bottom in [1, 2, 3, 4, 5, 6, 8, 10, 12, 15, 20, 24, 30, 40, 60] {
    if number * bottom % 120 == 0 { return bottom }
  }

  120
}
