import ./group_file
import ./samples { file_of }

fn does_pass_rounding(votes: [Text]) -> Bool {
  check("file", group_file.parse(file_of(votes))) catch _ { return false }
  true
}

// Quarters often add up to a tie, as written or once rounded.
type Quarters = Int where -7 <= it <= 7

test "a group's own votes may be used just if rounding keeps the sign of their total" (
  first: Quarters,
  rest: List<Quarters>,
) {
  quarters = List.filled(1, first) + rest
  rounded = quarters.map(count => (count.abs() + 2) / 4 * count.sign())
  votes = quarters.map(count => (F64(count) / 4.0).to_fixed(2))
  expect group_file.parse(file_of(votes)).votes() == rounded
  expect does_pass_rounding(votes) == (rounded.sum().sign() == quarters.sum().sign())
}

test "the 18th decimal can decide the result, even among the largest votes" {
  (ahead, behind) = each(("+", "-"), ("-", "+"))
  most = Int.max_value()
  side = List.filled(40, "{ahead}{most}.4")
  tie = side + List.filled(40, "{behind}{most}.4")
  expect does_pass_rounding(side) and does_pass_rounding(tie)
  expect not does_pass_rounding(tie + ["{ahead}0.000000000000000001"])
  expect does_pass_rounding(tie + ["{ahead}0.5", "{behind}0.499999999999999999"])
  expect not does_pass_rounding(tie + ["{ahead}0.5", "{behind}0.25", "{behind}0.25"])
}

// Multiplies a vote as its author would, by moving the point.
fn with_point_moved(vote: Str, places: Size) -> Text {
  (whole, decimals) = vote.cut('.')
  digits = (decimals else "").pad_end(places + 1, '0')
  "{whole}{digits[..places]}.{digits[places..]}"
}

// Returns none if a vote is too large, or rounding changes the result.
fn accepted_total(votes: [Text]) -> i128? {
  group = group_file.parse(file_of(votes)) catch _ { return none }
  check("file", group) catch _ { return none }
  group.total()
}

fn advice_for(votes: [Text]) -> Text? {
  check("file", group_file.parse(file_of(votes))) catch e {
    return "{e.reason.cut_last('.').1 else panic("the advice is the last sentence")}".trim()
  }

  none
}

type Magnitude = Int where it >= 0
type Power = Int where 0 <= it <= 18

// A vote of `count` times 10 to the minus `places`.
data SmallVote { count: Quarters, places: Power }

fn SmallVote.text(self) -> Text {
  digits = @count.abs().zero_pad(@places + 1)
  point = digits.size - @places
  "{if @count < 0 { "-" } else { "" }}{digits[..point]}.{digits[point..].pad_end(1, '0')}"
}

// The large votes cancel, but limit how far the file can be multiplied.
test "the advice gives the first power that's accepted, with the result as written, if any is" (
  small: [SmallVote; 3],
  large: Magnitude,
  room: Power,
) {
  size = large / 10.pow(room)
  votes = small.map(vote => vote.text()) + ["{size}", "-{size}"]
  advice = advice_for(votes) else return
  written = small.sum(vote => i128(vote.count) * 10.pow(18 - vote.places))
  for power in 1..=25 {
    total = accepted_total(votes.map(vote => with_point_moved(vote, power))) else continue
    expect advice == "Multiply them all by 1{"0".repeat(power)} to keep the result"
    expect total.sign() == written.sign()
    return
  }

  expect advice == "No power of ten can keep the result in 64 bits"
}

test "the advice can be any power up to the 18th" {
  power = each(1..=18)
  vote = SmallVote { count: each(1, -1), places: power }
  expect advice_for([vote.text()]) == "Multiply them all by 1{"0".repeat(power)} to keep the result"
}

test "the advice needn't make the votes whole, even if the next power would fail" {
  votes: List<Text> = ["0.054", "0.054", "0.054", "-0.1615"]
  expect advice_for(votes) == "Multiply them all by 10 to keep the result"
  expect accepted_total(votes.map(vote => with_point_moved(vote, 2))) is none
}

test "the advice goes to the very ends of 64 bits" {
  ten = "Multiply them all by 10 to keep the result"
  no_power = "No power of ten can keep the result in 64 bits"
  expect advice_for(["922337203685477580.749", "-922337203685477580.6"]) == ten
  expect advice_for(["922337203685477580.75", "-922337203685477580.6"]) == no_power
  expect advice_for(["-922337203685477580.849", "922337203685477580.6"]) == ten
  expect advice_for(["-922337203685477580.85", "922337203685477580.6"]) == no_power
}
