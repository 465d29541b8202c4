import ./group { Member }

test "lines come in any order, with comments, blanks and repeated links" {
  group =
    parse("\u{feff}link a b # friends\r\n\r\nvote a +3\n\tvote  b -5\nlink b a\nvote c 0\nlink c b")
  expect group.members.value == [
    Member { name: "a", contacts: [1] },
    Member { name: "b", contacts: [0, 2] },
    Member { name: "c", contacts: [1] },
  ]
  expect group.votes() == [3, -5, 0]
  expect group.total() == -2 and group.link_count() == 2
}

test "the total may be larger than any vote can be" {
  most = Int.max_value()
  expect parse("vote a {most}\nvote b {most}\nlink a b").total() == i128(most) * 2
}

fn refusal(text: Str) -> Text {
  _ = parse(text) catch e { return e.reason }
  "accepted"
}

test "each mistake is explained" {
  expect refusal("# nothing") == "there are no votes"
  expect refusal("vote a 1\nvote a 2") == "line 2: a already has a vote"
  expect refusal("vote a 1\nlink a b") == "line 2: b has no vote"
  expect refusal("link b a\nvote a 1") == "line 1: b has no vote"
  expect refusal("vote a 1\nlink a a") == "line 2: a can't be linked to itself"
  expect refusal("vote a 1\nvote b 1\nvote c 1\nlink a b") == "no chain of links joins a to c"
  expect refusal("vote \u{1b}[2J 1") == "line 1: a name can't have control characters"
  expect refusal(each("vote a", "link a b c", "edge a b"))
    == "line 1: expected `vote NAME NUMBER` or `link NAME NAME`"
  expect refusal("vote a 9223372036854775808") == "line 1: a vote has to fit in 64 bits"
  expect refusal("vote a 9223372036854775807.5")
    == "line 1: a vote has to fit in 64 bits once it's rounded"
  expect refusal("vote a 1,5")
    == "line 1: a vote has to be a number such as 3 or -1.25, with at most 18 decimals"
}

test "two groups that are each linked up, but not to each other, are refused" {
  expect refusal("vote a 1\nvote b 1\nvote c -1\nvote d -2\nlink a b\nlink c d")
    == "no chain of links joins a to c"
}

type Position = Int where 0 <= it <= 3

test "a file is accepted just if it's connected, with the votes and links that it lists" (
  votes: [Int; 4],
  pairs: List<(Position, Position)>,
) {
  links = pairs.filter(((a, b)) => a != b)
  var text = "", is_reached = [true, false, false, false]
  for (a, b) in links { text.add("link n{a} n{b}\n") }
  for id, vote in votes { text.add("vote n{id} {vote}\n") }
  for _ in 0..3 {
    for (a, b) in links {
      is_reached[a] = is_reached[a] or is_reached[b]
      is_reached[b] = is_reached[a]
    }
  }

  if is_reached.has(false) {
    expect refusal(text).starts_with("no chain of links joins")
    return
  }

  for id, member in parse(text).members {
    contacts = [0, 1, 2, 3].filter(other => links.has((id, other)) or links.has((other, id)))
    expect member.name == "n{id}"
    expect member.contacts.map(other => Int(other)) == contacts
  }

  expect parse(text).votes() == votes
}

// Each way that Unicode has to end a line.
table Ending          | text: Str {
  lf                  | "\n"
  cr_lf               | "\r\n"
  cr                  | "\r"
  vertical_tab        | "\u{b}"
  form_feed           | "\u{c}"
  next_line           | "\u{85}"
  line_separator      | "\u{2028}"
  paragraph_separator | "\u{2029}"
}

// What comes after the words of a line.
data Tail { comment: Text?, ending: Ending }

fn Tail.text(self) -> Text {
  var comment = @comment else return @ending.text
  for ending in Ending.all { comment = comment.replace(ending.text, " ") }
  "#{comment}{@ending.text}"
}

test "every line counts, however it ends and whatever its comment says" (
  votes: [Int; 3],
  tails: [Tail; 5],
) {
  lines: List<Text> = [
    "vote a {votes[0]}",
    "vote b {votes[1]}",
    "link a b",
    "vote c {votes[2]}",
    "link b c",
  ]
  var text = ""
  for at, line in lines { text.add("{line}{tails[at].text()}") }
  group = parse(text)
  expect group.members.value == [
    Member { name: "a", contacts: [1] },
    Member { name: "b", contacts: [0, 2] },
    Member { name: "c", contacts: [1] },
  ]
  expect group.votes() == votes
  expect refusal("{text}vote a 0") == "line 6: a already has a vote"
}
