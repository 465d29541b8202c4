// The text that describes a group.
import ./group { Group }
import ./message { NodeId }
import ./reading { Reading }
import ./refusal { Refusal }

fn invalid_line(index: Int, reason: Str) -> Refusal {
  Refusal { reason: "line {index + 1}: {reason}" }
}

// Unicode's line endings, apart from LF. CR LF comes first, so that it counts once.
const other_line_endings: List<Text> = [
  "\r\n",
  "\r",
  "\u{b}",
  "\u{c}",
  "\u{85}",
  "\u{2028}",
  "\u{2029}",
]

// `lines` only splits at LF, so a comment would run past any other ending and hide the votes below.
fn with_lf_endings(take text: Text) -> Text {
  for ending in other_line_endings { text = text.replace(ending, "\n") }
  text
}

// Reads lines of `vote NAME NUMBER` and `link NAME NAME`, in any order. A # begins a comment.
pub fn parse(text: Str) -> Group {
  var ids = Map<Text, NodeId>()
  var votes = List<(Text, Reading)>()
  var named_links = List<(Int, Text, Text)>()
  for index, line in with_lf_endings(text).lines() {
    match line.cut('#').0.words().list() {
      [] => {}
      ["vote", name, number] => {
        if name.chars.any(c => c.is_unsafe_to_print()) {
          fail invalid_line(index, "a name can't have control characters")
        }

        if ids.has(name) { fail invalid_line(index, "{name} already has a vote") }
        reading = Reading.parse(number) catch e { fail invalid_line(index, e.reason) }
        ids[name] = votes.size
        votes.push((name, reading))
      }
      ["link", first, second] => named_links.push((index, first, second))
      else => fail invalid_line(index, "expected `vote NAME NUMBER` or `link NAME NAME`")
    }
  }

  var links = List<(NodeId, NodeId)>()
  for (index, first, second) in named_links {
    a = ids.get(first) else fail invalid_line(index, "{first} has no vote")
    b = ids.get(second) else fail invalid_line(index, "{second} has no vote")
    if a == b {
      fail invalid_line(index, "{first} can't be linked to itself")
    }

    links.push((a, b))
  }

  Group(votes, links)
}
