import ./samples { file_of }

test "lines come in any order, with comments, blanks and repeated links" {
  group = Group.parse(
    "\u{feff}link a b # friends\r\n\r\nvote a +3\n\tvote  b -5\nlink b a\nvote c 0\nlink c b"
  )
  expect group.members.value == [
    Member { name: "a", contacts: [1] },
    Member { name: "b", contacts: [0, 2] },
    Member { name: "c", contacts: [1] },
  ]
  expect group.votes() == [3, -5, 0]
  expect group.total() == -2 and group.link_count() == 2
}

test "the total may be larger than any vote can be" {
  most = Int.max_value()
  expect Group.parse("vote a {most}\nvote b {most}\nlink a b").total() == i128(most) * 2
}

fn refusal(text: Str) -> Text {
  _ = Group.parse(text) catch e { return e.reason }
  "accepted"
}

test "each mistake is explained" {
  expect refusal("# nothing") == "there are no votes"
  expect refusal("vote a 1\nvote a 2") == "line 2: a already has a vote"
  expect refusal("vote a 1\nlink a b") == "line 2: b has no vote"
  expect refusal("link b a\nvote a 1") == "line 1: b has no vote"
  expect refusal("vote a 1\nlink a a") == "line 2: a can't be linked to itself"
  expect refusal("vote a 1\nvote b 1\nvote c 1\nlink a b") == "no chain of links joins a to c"
  expect refusal("vote \u{1b}[2J 1") == "line 1: a name can't have control characters"
  expect refusal(each("vote a", "link a b c", "edge a b"))
    == "line 1: expected `vote NAME NUMBER` or `link NAME NAME`"
  expect refusal("vote a 9223372036854775808") == "line 1: a vote has to fit in 64 bits"
  expect refusal("vote a 9223372036854775807.5")
    == "line 1: a vote has to fit in 64 bits once it's rounded"
  expect refusal("vote a 1,5")
    == "line 1: a vote has to be a number such as 3 or -1.25, with at most 18 decimals"
}

test "two groups that are each linked up, but not to each other, are refused" {
  expect refusal("vote a 1\nvote b 1\nvote c -1\nvote d -2\nlink a b\nlink c d")
    == "no chain of links joins a to c"
}

type Position = Int where 0 <= it <= 3

test "a file is accepted just if it's connected, with the votes and links that it lists" (
  votes: [Int; 4],
  pairs: List<(Position, Position)>,
) {
  links = pairs.filter(((a, b)) => a != b)
  var text = "", is_reached = [true, false, false, false]
  for (a, b) in links { text.add("link n{a} n{b}\n") }
  for id, vote in votes { text.add("vote n{id} {vote}\n") }
  for _ in 0..3 {
    for (a, b) in links {
      is_reached[a] = is_reached[a] or is_reached[b]
      is_reached[b] = is_reached[a]
    }
  }

  if is_reached.has(false) {
    expect refusal(text).starts_with("no chain of links joins")
    return
  }

  for id, member in Group.parse(text).members {
    contacts = [0, 1, 2, 3].filter(other => links.has((id, other)) or links.has((other, id)))
    expect member.name == "n{id}"
    expect member.contacts.map(other => Int(other)) == contacts
  }

  expect Group.parse(text).votes() == votes
}

// Each way that Unicode has to end a line.
table Ending          | text: Str {
  lf                  | "\n"
  cr_lf               | "\r\n"
  cr                  | "\r"
  vertical_tab        | "\u{b}"
  form_feed           | "\u{c}"
  next_line           | "\u{85}"
  line_separator      | "\u{2028}"
  paragraph_separator | "\u{2029}"
}

// What comes after the words of a line.
data Tail { comment: Text?, ending: Ending }

fn Tail.text(self) -> Text {
  var comment = @comment else return @ending.text
  for ending in Ending.all { comment = comment.replace(ending.text, " ") }
  "#{comment}{@ending.text}"
}

test "every line counts, however it ends and whatever its comment says" (
  votes: [Int; 3],
  tails: [Tail; 5],
) {
  lines: List<Text> = [
    "vote a {votes[0]}",
    "vote b {votes[1]}",
    "link a b",
    "vote c {votes[2]}",
    "link b c",
  ]
  var text = ""
  for at, line in lines { text.add("{line}{tails[at].text()}") }
  group = Group.parse(text)
  expect group.members.value == [
    Member { name: "a", contacts: [1] },
    Member { name: "b", contacts: [0, 2] },
    Member { name: "c", contacts: [1] },
  ]
  expect group.votes() == votes
  expect refusal("{text}vote a 0") == "line 6: a already has a vote"
}

fn does_pass_rounding(votes: [Text]) -> Bool {
  Group.parse(file_of(votes)).check_rounding("file") catch _ { return false }
  true
}

// Quarters often add up to a tie, as written or once rounded.
type Quarters = Int where -7 <= it <= 7

test "a group's own votes may be used just if rounding keeps the sign of their total" (
  first: Quarters,
  rest: List<Quarters>,
) {
  quarters = List.filled(1, first) + rest
  rounded = quarters.map(count => (count.abs() + 2) / 4 * count.sign())
  votes = quarters.map(count => (F64(count) / 4.0).to_fixed(2))
  expect Group.parse(file_of(votes)).votes() == rounded
  expect does_pass_rounding(votes) == (rounded.sum().sign() == quarters.sum().sign())
}

test "the 18th decimal can decide the result, even among the largest votes" {
  (ahead, behind) = each(("+", "-"), ("-", "+"))
  most = Int.max_value()
  side = List.filled(40, "{ahead}{most}.4")
  tie = side + List.filled(40, "{behind}{most}.4")
  expect does_pass_rounding(side) and does_pass_rounding(tie)
  expect not does_pass_rounding(tie + ["{ahead}0.000000000000000001"])
  expect does_pass_rounding(tie + ["{ahead}0.5", "{behind}0.499999999999999999"])
  expect not does_pass_rounding(tie + ["{ahead}0.5", "{behind}0.25", "{behind}0.25"])
}

// Multiplies a vote as its author would, by moving the point.
fn with_point_moved(vote: Str, places: Size) -> Text {
  (whole, decimals) = vote.cut('.')
  digits = (decimals else "").pad_end(places + 1, '0')
  "{whole}{digits[..places]}.{digits[places..]}"
}

// Returns none if a vote is too large, or rounding changes the result.
fn accepted_total(votes: [Text]) -> i128? {
  group = Group.parse(file_of(votes)) catch _ { return none }
  group.check_rounding("file") catch _ { return none }
  group.total()
}

fn advice_for(votes: [Text]) -> Text? {
  Group.parse(file_of(votes)).check_rounding("file") catch e {
    return "{e.reason.cut_last('.').1 else panic("the advice is the last sentence")}".trim()
  }

  none
}

type Magnitude = Int where it >= 0
type Power = Int where 0 <= it <= 18

// A vote of `count` times 10 to the minus `places`.
data SmallVote { count: Quarters, places: Power }

fn SmallVote.text(self) -> Text {
  digits = @count.abs().zero_pad(@places + 1)
  point = digits.size - @places
  "{if @count < 0 { "-" } else { "" }}{digits[..point]}.{digits[point..].pad_end(1, '0')}"
}

// The large votes cancel, but limit how far the file can be multiplied.
test "the advice gives the first power that's accepted, with the result as written, if any is" (
  small: [SmallVote; 3],
  large: Magnitude,
  room: Power,
) {
  size = large / 10.pow(room)
  votes = small.map(vote => vote.text()) + ["{size}", "-{size}"]
  advice = advice_for(votes) else return
  written = small.sum(vote => i128(vote.count) * 10.pow(18 - vote.places))
  for power in 1..=25 {
    total = accepted_total(votes.map(vote => with_point_moved(vote, power))) else continue
    expect advice == "Multiply them all by 1{"0".repeat(power)} to keep the result"
    expect total.sign() == written.sign()
    return
  }

  expect advice == "No power of ten can keep the result in 64 bits"
}

test "the advice can be any power up to the 18th" {
  power = each(1..=18)
  vote = SmallVote { count: each(1, -1), places: power }
  expect advice_for([vote.text()]) == "Multiply them all by 1{"0".repeat(power)} to keep the result"
}

test "the advice needn't make the votes whole, even if the next power would fail" {
  votes: List<Text> = ["0.054", "0.054", "0.054", "-0.1615"]
  expect advice_for(votes) == "Multiply them all by 10 to keep the result"
  expect accepted_total(votes.map(vote => with_point_moved(vote, 2))) is none
}

test "the advice goes to the very ends of 64 bits" {
  ten = "Multiply them all by 10 to keep the result"
  no_power = "No power of ten can keep the result in 64 bits"
  expect advice_for(["922337203685477580.749", "-922337203685477580.6"]) == ten
  expect advice_for(["922337203685477580.75", "-922337203685477580.6"]) == no_power
  expect advice_for(["-922337203685477580.849", "922337203685477580.6"]) == ten
  expect advice_for(["-922337203685477580.85", "922337203685477580.6"]) == no_power
}
