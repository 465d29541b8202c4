// What `run` prints.
import server/scenarios { CommandResult, run_command }
import ../main { cells_of, each_network_option, outcome_on_chain, pair, with_tool }

test "run prints a timeline and a certificate, and repeats them for the same seed" with scenarios {
  with_tool(() => {
    first = run_command("run pair")
    expect first.exit_code == 0
    lines = first.stdout.lines()
    expect lines[0] == "2 nodes, 1 link, total +5"
    expect lines[3] == "     time  +  p  .  m  -        held  in transit  nodes"
    expect lines[4] == "      0.0  1  0  0  0  1          +5           0  +-"
    expect lines[lines.size - 1].starts_with("certified: plus wins, at ")
    expect run_command("run -", input: pair) == first
    expect run_command("run pair --seed 2") != first
  })
}

test "the timeline's columns stay in line for large votes" with scenarios {
  with_tool(() => {
    lines =
      run_command("run -", input: "vote a {Int.min_value()}\nvote b -7\nlink a b").stdout.lines()
    expect lines[4].size - "--".size == lines[3].size - "nodes".size
  })
}

test "weight decides, and not the number of voters" with scenarios {
  (vote, verdict) = each((1, "minus wins"), (2, "an exact tie"), (3, "plus wins"))
  with_tool(() => {
    input = "vote a {vote}\nvote b -1\nvote c -1\nlink a b\nlink b c"
    expect run_command("run - --loss 0.5 --crash-rate 0.2", input: input).stdout
      .contains("\ncertified: {verdict}, at ")
  })
}

test "a comment doesn't hide the votes below it when lines end in CR alone" with scenarios {
  with_tool(() => {
    lines = run_command("run -", input: "vote a 1 # first\rvote b -5\rlink a b\r").stdout.lines()
    expect lines[0] == "2 nodes, 1 link, total -4"
    expect lines[lines.size - 1].starts_with("certified: minus wins, at ")
  })
}

// README.md warns of this.
test "a file that's cut short may be read as a whole one" with scenarios {
  (last_vote, verdict) = each(("-12\n", "minus wins"), ("-1", "plus wins"))
  with_tool(() => {
    expect run_command("run -", input: "link a b\nvote a 5\nvote b {last_vote}").stdout
      .contains("\ncertified: {verdict}, at ")
  })
}

test "a run that's out of time announces nothing, and exits with 1" with scenarios {
  with_tool(() => {
    late = run_command("run pair --loss 0.99 --max-time 3")
    expect late.exit_code == 1
    expect late.stdout.ends_with("settled:   not yet\ncertified: nothing by 3.0\n")
  })
}

test "a run that's out of time ends with a row for that moment, whatever its file's line endings"
    with scenarios {
  with_tool(() => {
    input =
      "link a b # friends\rvote a 4\r\nvote b 0\rlink b a\nvote c -3\rvote d -2\nlink c b\nlink c d"
    command = "run - --max-time 3"
    expect run_command(command, input: input) == CommandResult {
      exit_code: 1,
      stdout: """
        4 nodes, 3 links, total -1
        + and - hold weight, p and m only lean plus or minus, . is undecided

             time  +  p  .  m  -        held  in transit  nodes
              0.0  1  0  1  0  2          -1           0  +.--
              1.0  1  0  0  0  3          -1           0  +---
              2.0  1  0  0  1  2          -3          +2  +-m-
              3.0  1  0  0  1  2          -1           0  +--m

        messages:  42 sent, 1 duplicated, 3 lost
        crashes:   0
        canceled:  not yet
        settled:   not yet
        certified: nothing by 3.0

        """,
    }
  })
}

test "a trace shows the handshake, and doesn't change the run" with scenarios {
  with_tool(() => {
    plain = run_command("run pair").stdout
    traced = run_command("run pair --trace").stdout
    expect traced.contains("ann -> bo: offer #1, I hold ") and traced.contains(", your share is ")
    expect traced.lines().filter(line => plain.lines().has(line)) == plain.lines()
  })
}

test "a trace puts each message and crash between the timeline's rows" with scenarios {
  with_tool(() => {
    input = "vote ann 5\nvote bo -8\nlink ann bo\n"
    command = "run - --trace --seed 717 --crash-rate 0.3 --downtime 0.5"
    expect run_command(command, input: input) == CommandResult {
      exit_code: 0,
      stdout: """
        2 nodes, 1 link, total -3
        + and - hold weight, p and m only lean plus or minus, . is undecided

             time  +  p  .  m  -        held  in transit  nodes
              0.0  1  0  0  0  1          -3           0  +-
              0.283  sent       ann -> bo: offer #1, I hold 5
              0.299  sent       (collector) -> ann: poll for count 1
              0.299  sent       (collector) -> bo: poll for count 1
              0.309  delivered  ann -> bo: offer #1, I hold 5
              0.309  sent       bo -> ann: answer #1, your share is -2
              0.317  delivered  (collector) -> bo: poll for count 1
              0.317  sent       bo -> (collector): minus in count 1
              0.317  duplicated bo -> (collector): minus in count 1
              0.334  delivered  (collector) -> ann: poll for count 1
              0.348  delivered  bo -> ann: answer #1, your share is -2
              0.348  sent       ann -> (collector): minus in count 1
              0.350  delivered  ann -> (collector): minus in count 1
              0.369  delivered  bo -> (collector): minus in count 1
              0.425  delivered  bo -> (collector): minus in count 1
              1.0  0  0  0  0  2          -3           0  --
              1.118  sent       bo -> ann: offer #1, I hold -1
              1.118  crashed    bo, after sending
              1.256  delivered  bo -> ann: offer #1, I hold -1
              1.256  sent       ann -> bo: answer #1, your share is -2
              1.355  lost       ann -> bo: answer #1, your share is -2
              1.396  restarted  bo
              1.479  sent       ann -> bo: offer #2, I hold -1
              1.487  delivered  ann -> bo: offer #2, I hold -1
              1.487  sent       bo -> ann: answer #2, declined
              1.491  delivered  bo -> ann: answer #2, declined
              1.8  0  0  0  0  2          -2          -1  --

        messages:  10 sent, 1 duplicated, 1 lost
        crashes:   1
        canceled:  at 0.3
        settled:   at 0.3
        certified: minus wins, at 1.8, by count 1

        """,
    }
  })
}

test "run gives each option and its default to the network" with scenarios {
  (option, conditions) = each_network_option()
  outcome = outcome_on_chain(conditions, 3)
  with_tool(() => {
    lines = run_command("run chain --seed 3 {option}").stdout.lines()
    expect lines.last_items(5)[..2] == [
      "messages:  {outcome.sent} sent, {outcome.duplicated} duplicated, {outcome.lost} lost",
      "crashes:   {outcome.crashes}",
    ]
  })
}

test "run replays a file's trial from the seed in the CSV" with scenarios {
  with_tool(() => {
    cells = cells_of("compare pair --trials 2 --csv")[1]
    replay = run_command("run pair --seed {cells[3]}").stdout
    expect replay.contains("messages:  {cells[8]} sent, {cells[9]} duplicated, {cells[10]} lost")
  })
}
