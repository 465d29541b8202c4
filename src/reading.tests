fn vote_of(text: Str) -> Int { Reading.parse(text).vote }

test "a vote goes to the nearest whole number, halves away from zero, whatever its sign" {
  (text, vote) = each(
    ("0", 0),
    ("0.0", 0),
    ("0.4", 0),
    ("0.05", 0),
    ("0.499999999999999999", 0),
    ("0.5", 1),
    ("0.500000000000000000", 1),
    ("0.999999999999999999", 1),
    ("1.25", 1),
    ("1.50", 2),
    ("2.5", 3),
    ("2.6", 3),
    ("3.0", 3),
    ("000000000000000000000007.09", 7),
    ("9007199254740992.5", 9007199254740993),
    ("9223372036854775807.499999999999999999", Int.max_value()),
  )
  expect vote_of(text) == vote and vote_of("+{text}") == vote and vote_of("-{text}") == -vote
}

test "a whole number is read as it is" (vote: Int) {
  expect Reading.parse("{vote}") == Reading { vote }
}

test "other forms are refused" {
  text = each(
    "",
    "-",
    ".",
    ".5",
    "-.5",
    "+.5",
    "5.",
    "2,5",
    "1e3",
    "1.5e3",
    "1.2.3",
    "1..2",
    "1.-5",
    "1.+5",
    "--1.5",
    "1_0.5",
    "1.5_0",
    "0x1.8",
    "1.\u{665}",
    "nan",
    "1.0000000000000000000",
    "1.0000000000000000001",
  )
  expect Reading.parse(text) fails :malformed
}

test "it's the rounded vote that has to fit in 64 bits" {
  expect vote_of(each("-9223372036854775807.5", "-9223372036854775808.499999999999999999"))
    == Int.min_value()
  expect Reading.parse(each("9223372036854775808", "-9223372036854775809")) fails :too_large

  text = each(
    "9223372036854775807.5",
    "9223372036854775808.0",
    "-9223372036854775808.5",
    "-9223372036854775809.0",
    "{"9".repeat(60)}.1",
  )
  expect Reading.parse(text) fails :too_large_rounded
}

type Digit = Int where 0 <= it <= 9
type Places = Int where 1 <= it <= 18
type Magnitude = Int where it >= 0

test "the first decimal decides the rounding, and no digit is lost" (
  whole: Magnitude,
  digits: [Digit; 18],
  places: Places,
  is_negative: Bool,
) {
  (prefix, sign) = if is_negative { ("-", -1) } else { ("", 1) }
  decimals = digits[..places].map(digit => "{digit}").join("")
  text = "{prefix}{whole}.{decimals}"
  vote = (i128(whole) + if digits[0] >= 5 { 1 } else { 0 }) * sign
  if Int.of(vote) is none {
    expect Reading.parse(text) fails :too_large_rounded
    return
  }

  reading = Reading.parse(text)
  expect reading.vote == vote
  expect vote * units_per_vote + reading.rounded_off
    == i128.parse("{prefix}{whole}{decimals.pad_end(18, '0')}")
}
