test "a fraction is read exactly, and printed as it was written" {
  (word, number) = each(
    ("1/4", i128(30)),
    ("3/2", i128(180)),
    ("-1/8", i128(-15)),
    ("119/120", i128(119)),
    ("9223372036854775807/2", i128(Int.max_value()) * 60),
    ("-9223372036854775808/3", i128(Int.min_value()) * 40),
  )
  expect parse(word) == number and text(number) == word
}

test "other words with a slash are not read as fractions" {
  word = each(
    "80/320",
    "1/7",
    "3/day",
    "2/4",
    "4/2",
    "4/1",
    "0/2",
    "-0/2",
    "1/0",
    "1/240",
    "+1/2",
    "1/+2",
    "1/-2",
    "01/2",
    "1/02",
    "1 /2",
    "1/2/3",
    "1.5/2",
    "/2",
    "1/",
    "9223372036854775809/2",
  )
  expect parse(word) is none
}

test "a slash makes a number just when it's in lowest terms, with a denominator that divides 120" {
  for top in -250..=250 {
    for bottom in 0..=250 {
      is_lowest = not any factor in 2..=bottom { top % factor == 0 and bottom % factor == 0 }
      if bottom > 1 and 120 % bottom == 0 and is_lowest {
        expect parse("{top}/{bottom}") is some(number) and number * bottom == top * 120
      } else {
        expect parse("{top}/{bottom}") is none
      }
    }
  }
}

test "a number is read back as it was printed" (n: Int) {
  expect text(whole(n)) == "{n}" and parse("{n}") == whole(n)
  expect parse(text(n)) == n
}

expect text(whole(Int.max_value()) * 2 + 60) == "36893488147419103229/2"

test "a sum can be set just when it's read back as it was printed" (sum: Number) {
  expect settable(sum) == parse(text(sum))
}

test "a sum can be set as far as the last numerator that fits in 64 bits" {
  bottom = each(1, 2, 3, 8, 120)
  end = i128(each(Int.min_value(), Int.max_value())) * (one / bottom)
  for sum in end - 2 * one..=end + 2 * one { expect settable(sum) == parse(text(sum)) }
}

test "a whole factor is exact, and a fractional one rounds down" {
  (number, factor, result) = each(
    ("1/4", "2", some("1/2")),
    ("7", "3/2", some("10")),
    ("-7", "1/2", some("-4")),
    ("1/4", "3/2", some("0")),
    ("-1/120", "1/120", some("-1")),
    ("9223372036854775807", "1", some("9223372036854775807")),
    ("4611686018427387904", "2", none),
    ("-4611686018427387904", "2", some("-9223372036854775808")),
    ("-4611686018427387905", "2", none),
    ("6148914691236517205", "3/2", some("9223372036854775807")),
    ("6148914691236517205/2", "3", none),
  )
  (some(value), some(by)) = (parse(number), parse(factor)) else panic("they're numbers")
  expect scale(value, Factor(by)).map(scaled => text(scaled)) == result
}

expect scale(highest * 2, 60) == highest
expect scale(i128.max_value(), 1000 * one) is none
