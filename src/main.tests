// These tests run the real main on a simulated machine.
import server/scenarios { CommandResult, run_command, write_file }
import ./experiment { Setup }
import ./samples { file_of }
import ./simulation { Conditions }
import ./trial { Outcome }

const pair = "vote ann 7\nvote bo -2\nlink ann bo\n"

// Its votes take long enough to cancel that every kind of fault comes up.
const chain = """
  vote a 1000001
  vote b 0
  vote c 0
  vote d 0
  vote e -1000000
  link a b
  link b c
  link c d
  link d e
  """

pub const two_labs: [u8] = embed "../examples/two-labs.txt"

pub fn with_tool(scene: fn()) {
  scenarios.run(
    main,
    autostart: false,
    files: [("pair", pair), ("chain", chain), ("examples/two-labs.txt", two_labs)],
    scene,
  )
}

const readme: [u8] = embed "../README.md"

pub fn printed_csv(header: Str, lines: [Str], exit_code: u8 = 0) -> CommandResult {
  CommandResult { exit_code, stdout: "{header}\n{lines.join("\n")}\n" }
}

// The lines of a command's CSV below the header, as cells.
pub fn cells_of(command: Str) -> List<List<Text>> {
  lines = run_command(command).stdout.lines().map(line => "{line}")
  expect lines.size > 1
  lines[1..].map(line => line.split(',').map(cell => "{cell}"))
}

pub fn number_in(cell: Str) -> F64 { cell.to_float() else panic("the cell has a number") }

test "run prints a timeline and a certificate, and repeats them for the same seed" with scenarios {
  with_tool(() => {
    first = run_command("run pair")
    expect first.exit_code == 0
    lines = first.stdout.lines()
    expect lines[0] == "2 nodes, 1 link, total +5"
    expect lines[3] == "     time  +  p  .  m  -        held  in transit  nodes"
    expect lines[4] == "      0.0  1  0  0  0  1          +5           0  +-"
    expect lines[lines.size - 1].starts_with("certified: plus wins, at ")
    expect run_command("run -", input: pair) == first
    expect run_command("run pair --seed 2") != first
  })
}

test "the timeline's columns stay in line for large votes" with scenarios {
  with_tool(() => {
    lines =
      run_command("run -", input: "vote a {Int.min_value()}\nvote b -7\nlink a b").stdout.lines()
    expect lines[4].size - "--".size == lines[3].size - "nodes".size
  })
}

test "weight decides, and not the number of voters" with scenarios {
  (vote, verdict) = each((1, "minus wins"), (2, "an exact tie"), (3, "plus wins"))
  with_tool(() => {
    input = "vote a {vote}\nvote b -1\nvote c -1\nlink a b\nlink b c"
    expect run_command("run - --loss 0.5 --crash-rate 0.2", input: input).stdout
      .contains("\ncertified: {verdict}, at ")
  })
}

test "a comment doesn't hide the votes below it when lines end in CR alone" with scenarios {
  with_tool(() => {
    lines = run_command("run -", input: "vote a 1 # first\rvote b -5\rlink a b\r").stdout.lines()
    expect lines[0] == "2 nodes, 1 link, total -4"
    expect lines[lines.size - 1].starts_with("certified: minus wins, at ")
  })
}

test "a run that's out of time announces nothing, and exits with 1" with scenarios {
  with_tool(() => {
    late = run_command("run pair --loss 0.99 --max-time 3")
    expect late.exit_code == 1
    expect late.stdout.ends_with("settled:   not yet\ncertified: nothing by 3.0\n")
  })
}

test "a trace shows the handshake, and doesn't change the run" with scenarios {
  with_tool(() => {
    plain = run_command("run pair").stdout
    traced = run_command("run pair --trace").stdout
    expect traced.contains("ann -> bo: offer #1, I hold ") and traced.contains(", your share is ")
    expect traced.lines().filter(line => plain.lines().has(line)) == plain.lines()
  })
}

test "compare sets a file beside standard graphs, the same way each time" with scenarios {
  with_tool(() => {
    command = "compare pair --graph ring --nodes 5 --margin -1 --margin 0 --trials 3"
    first = run_command(command)
    expect first.exit_code == 0
    expect first.stdout.lines()[1..5].map(line => "{line.cut_text("3/3").0.trim()}") == [
      "pair       2      -1  minus wins",
      "pair       2       0  an exact tie",
      "ring       5      -1  minus wins",
      "ring       5       0  an exact tie",
    ]
    expect run_command(command) == first
  })
}

test "compare exits with 1 if trials are unfinished" with scenarios {
  with_tool(() => {
    expect run_command("compare --graph line --trials 2 --max-time 1").exit_code == 1
  })
}

const csv_header =
  "graph,nodes,margin,seed,verdict,canceled,settled,certified,sent,duplicated,lost,crashes"

test "the CSV has one header, and then each experiment's trials in order" with scenarios {
  with_tool(() => {
    write_file("pair.txt", "vote a 3\nvote b -4\nlink a b\n")
    command = "compare pair.txt --graph ring --nodes 3 --margin 0 --margin -1 --trials 2 --csv"
    expect run_command(command) == printed_csv(csv_header, [
      "pair.txt,2,0,197854906617799,an exact tie,0.1007,0.1007,2.1447,15,3,3,0",
      "pair.txt,2,0,146489885476662,an exact tie,0.9503,0.9503,2.7307,16,2,3,0",
      "pair.txt,2,-1,197854906617799,minus wins,0.0000,0.1007,2.1447,15,3,3,0",
      "pair.txt,2,-1,146489885476662,minus wins,0.0000,0.9503,2.7307,16,2,3,0",
      "ring,3,0,197854906617799,an exact tie,0.8120,0.8120,7.2501,63,2,11,1",
      "ring,3,0,146489885476662,an exact tie,0.7174,0.7174,3.4784,23,1,4,0",
      "ring,3,-1,197854906617799,minus wins,0.8120,5.9088,8.8682,80,2,12,1",
      "ring,3,-1,146489885476662,minus wins,0.7174,3.7357,4.4765,41,1,4,0",
    ])
  })
}

test "the CSV goes on after an experiment runs out of time, and still exits with 1" with scenarios {
  with_tool(() => {
    command = "compare --graph line --nodes 40 --nodes 2 --margin 1 --trials 2 --max-time 30 --csv"
    expect run_command(command) == printed_csv(
      csv_header,
      [
        "line,40,1,197854906617799,none,,,,2854,132,398,14",
        "line,40,1,146489885476662,none,,,,3066,166,337,6",
        "line,2,1,197854906617799,plus wins,0.0000,0.1007,2.1447,15,3,3,0",
        "line,2,1,146489885476662,plus wins,0.0000,0.9503,2.7307,16,2,3,0",
      ],
      exit_code: 1,
    )
  })
}

// A trial with this option ends before its first step.
pub const no_time = "--max-time 1e-9"

test "the help gives the limits" with scenarios {
  (option, limit) = each(
    ("--nodes", "1 to 1000000)"),
    ("--nodes", "at most 4000 for complete"),
    ("--trials", "1 to 1000000)"),
    ("--delay", "--max-time, at most 2000000)"),
  )
  with_tool(() => {
    help = run_command("compare --help").stdout
    expect help.lines().any(line => line.trim().starts_with(option) and line.contains(limit))
  })
}

test "only the complete graph is limited to 4000 nodes" with scenarios {
  shape = each("random", "grid", "star", "ring", "line")
  with_tool(() => {
    command = "compare --graph {shape} --nodes 4001 --margin 1 --trials 1 {no_time} --csv"
    expect run_command(command)
      == printed_csv(csv_header, ["{shape},4001,1,197854906617799,none,,,,0,0,0,0"], exit_code: 1)
  })
}

test "run replays a file's trial from the seed in the CSV" with scenarios {
  with_tool(() => {
    cells = cells_of("compare pair --trials 2 --csv")[1]
    replay = run_command("run pair --seed {cells[3]}").stdout
    expect replay.contains("messages:  {cells[8]} sent, {cells[9]} duplicated, {cells[10]} lost")
  })
}

test "compare stops each trial at --max-time, and exits with 1 if even one is cut off"
    with scenarios {
  with_tool(() => {
    command = "compare --graph ring --nodes 2 --nodes 6 --margin 2 --trials 9 --csv"
    unlimited = cells_of(command)
    times = unlimited.map(trial => number_in(trial[7]))
    [.., second_slowest, slowest] = times.sorted_by(time => time) else panic("there are 18 trials")

    cut_off = "{command} --max-time {(second_slowest + slowest) / 2.0}"
    expect run_command(cut_off).exit_code == 1
    for at, trial in cells_of(cut_off) {
      expect if times[at] == slowest { trial[4] == "none" } else { trial == unlimited[at] }
    }

    expect run_command("{command} --max-time {slowest + 0.001}").exit_code == 0
  })
}

test "a random graph is drawn from --seed" with scenarios {
  seed = each(1, 2)
  request = Selection { graph: [:random], nodes: [12], margin: [2], trials: 1 }
  setup = Setup { conditions: defaults, time_limit: 1e9, trials: 1, seed }
  series = planning.plan(request, [], setup)[0]
  group = series.build_group(seed)
  expect group != series.build_group(seed + 1)
  with_tool(() => {
    listing =
      run_command("compare --graph random --nodes 12 --margin 2 --trials 1 --csv --seed {seed}")
    results = Experiment("random", group, 2).run(setup, [])
    expect listing.stdout == "{csv_header}\n{comparison.as_csv(results)}\n"
  })
}

// As README.md gives them.
const defaults = Conditions {
  loss: 0.1,
  duplication: 0.05,
  delay: 0.05,
  crash_rate: 0.01,
  downtime: 2.0,
}

pub fn each_network_option() -> (Str, Conditions) {
  each(
    ("", defaults),
    ("--loss 0.4", Conditions { ..defaults, loss: 0.4 }),
    ("--duplication 0.4", Conditions { ..defaults, duplication: 0.4 }),
    ("--delay 0.4", Conditions { ..defaults, delay: 0.4 }),
    ("--crash-rate 0.4", Conditions { ..defaults, crash_rate: 0.4 }),
    ("--downtime 0.4", Conditions { ..defaults, downtime: 0.4 }),
  )
}

// Runs a trial without going through the command line.
fn outcome_on_chain(conditions: Conditions, seed: Int) -> Outcome {
  group = group_file.parse(chain)
  var trial = Trial(group, conditions, seed)
  trial.run_until(100_000.0, (_, _) => {})
  expect trial.outcome.crashes > 0  // Or else the downtime wouldn't matter.
  trial.outcome
}

test "run gives each option and its default to the network" with scenarios {
  (option, conditions) = each_network_option()
  outcome = outcome_on_chain(conditions, 3)
  with_tool(() => {
    lines = run_command("run chain --seed 3 {option}").stdout.lines()
    expect lines.last_items(5)[..2] == [
      "messages:  {outcome.sent} sent, {outcome.duplicated} duplicated, {outcome.lost} lost",
      "crashes:   {outcome.crashes}",
    ]
  })
}

test "compare gives each option and its default to the network" with scenarios {
  (option, conditions) = each_network_option()
  with_tool(() => {
    cells = cells_of("compare chain --trials 1 --csv {option}")[0]
    outcome = outcome_on_chain(conditions, cells[3].to_int() else panic("a seed is a number"))
    expect cells[8..].join(" ")
      == "{outcome.sent} {outcome.duplicated} {outcome.lost} {outcome.crashes}"
  })
}

test "compare's trials each have their own seed, which --seed changes" with scenarios {
  with_tool(() => {
    seeds = [1, 2].flat_map(seed => {
      cells_of("compare pair --trials 3 --csv --seed {seed}").map(trial => trial[3])
    })

    expect Set.of(seeds).size == 6
  })
}

pub const each_header = "graph,nodes,margin,seed,time,plus,lean_plus,undecided,lean_minus,minus,plus_weight,minus_weight,settled,certified"

test "run rounds votes that have decimals" with scenarios {
  with_tool(() => {
    answer = run_command("run -", input: file_of(["2.6", "-1.25", "0.4", "+3.0", "-2"]))
    expect answer == CommandResult {
      exit_code: 0,
      stdout: """
        5 nodes, 4 links, total +3
        + and - hold weight, p and m only lean plus or minus, . is undecided

             time  +  p  .  m  -        held  in transit  nodes
              0.0  2  0  1  0  2          +3           0  +-.+-
              1.0  2  0  0  1  2          +3           0  +m-+-
              2.0  4  0  0  0  1          +3           0  ++++-
              3.7  3  2  0  0  0          +3           0  ++pp+

        messages:  92 sent, 6 duplicated, 3 lost
        crashes:   0
        canceled:  at 2.3
        settled:   at 3.3
        certified: plus wins, at 3.7, by count 5

        """,
    }
  })
}

test "curve's weights are those of the rounded votes, with halves away from zero" with scenarios {
  with_tool(() => {
    input = file_of(["2.5", "-0.5", "0.5", "-6.5", "-0.49"])
    command = "curve - --max-time 4 --steps 2 --trials 1 --each"
    expect run_command(command, input: input) == printed_csv(each_header, [
      "-,5,-4,197854906617799,0.0000,2,0,1,0,2,4,8,0,0",
      "-,5,-4,197854906617799,2.0000,2,0,1,0,2,3,7,0,0",
      "-,5,-4,197854906617799,4.0000,2,0,1,0,2,3,7,0,0",
    ])
  })
}

test "rounding goes by the digits, however large the vote" with scenarios {
  with_tool(() => {
    input = file_of(["9223372036854775807.4", "-9007199254740992.5", "0.499999999999999999"])
    command = "curve - --max-time 1 --steps 1 --trials 1 --each"
    expect run_command(command, input: input) == printed_csv(each_header, [
      "-,3,9214364837600034814,197854906617799,0.0000,1,0,1,0,1,9223372036854775807,9007199254740993,0,0",
      "-,3,9214364837600034814,197854906617799,1.0000,2,0,0,0,1,9218868437227405311,4503599627370497,0,0",
    ])
  })
}

test "votes that tie both as written and once rounded are a tie" with scenarios {
  with_tool(() => {
    write_file("readings.txt", file_of(["1.5", "-0.25", "0.25", "-1.50"]))
    expect run_command("compare readings.txt --csv --trials 2") == printed_csv(csv_header, [
      "readings.txt,4,0,197854906617799,an exact tie,13.5223,13.5223,15.7949,147,6,17,0",
      "readings.txt,4,0,146489885476662,an exact tie,29.5038,29.5038,31.1462,359,17,39,0",
    ])
  })
}

test "--margin replaces votes that have decimals, whatever rounding does to their total"
    with scenarios {
  with_tool(() => {
    write_file(
      "readings.txt",
      each(file_of(["7.75", "0.9", "-1.1"]), file_of(["0.4", "0.4", "-0.6"])),
    )
    expect run_command("compare readings.txt --margin -1 --csv --trials 2")
      == printed_csv(csv_header, [
        "readings.txt,3,-1,197854906617799,minus wins,0.8120,4.5551,8.8682,80,2,12,1",
        "readings.txt,3,-1,146489885476662,minus wins,0.7174,3.7357,4.4765,41,1,4,0",
      ])
    expect cells_of("curve readings.txt --margin -1 {no_time}").all(line => line[2] == "-1")
  })
}

test "the help and the README say that the crash rate applies while a node is up" with scenarios {
  with_tool(() => {
    help = run_command(each("--help", "run --help", "compare --help")).stdout
    for text in [help.bytes, readme] {
      line = text.split('\n')
        .first_where(line => line.contains("--crash-rate") and line.contains("0.01"))
      expect line is some(found) and found.contains("while a node is up")
    }
  })
}

test "the README warns that the network adds to weight_error, and names the one to use" {
  text = readme.utf8() else panic("the README is text")
  warning = text.split_text("\n\n").first_where(part => part.contains("collective effect"))
  expect warning is some(found)
    and found.contains("weight_error")
    and found.contains("--loss 0 --duplication 0 --crash-rate 0 --delay 1e-6")
}

test "the help has an example of curve, which works" with scenarios {
  with_tool(() => {
    help = run_command(each("--help", "curve --help")).stdout
    example = help.cut_text("for example: majority ").1 else panic("there's an example")
    expect example.starts_with("curve ") and cells_of(example.lines()[0]).size == 21
  })
}

// This also notices a change that gives an old seed a different run.
test "the README's examples show what the commands print" with scenarios {
  command = each(
    "run examples/two-labs.txt",
    "compare --graph complete --graph ring --margin 0 --margin 1 --margin 8",
    "curve --graph ring --margin 1 --max-time 1000 --log --steps 6",
  )
  with_tool(() => {
    lines = run_command(command).stdout.lines().map(line => "    {line}")
    shown = lines.map(line => line.trim_end()).join("\n")
    expect readme.contains("    $ tmp/main {command}\n{shown}\n\n")
  })
}

test "the table has a row for each standard graph" with scenarios {
  with_tool(() => {
    command = "compare --nodes 7 --margin -1 --trials 5"
    expect run_command(command) == CommandResult {
      exit_code: 0,
      stdout: """
        graph     nodes  margin  verdict     trials  certified  settled   10%   90%
        complete      7      -1  minus wins     5/5       16.2     12.4   8.5  15.9  ##########
        random        7      -1  minus wins     5/5       21.5     14.9   5.1  25.9  ############
        grid          7      -1  minus wins     5/5       24.8     22.0  19.7  28.2  #################
        star          7      -1  minus wins     5/5       29.7     23.7  22.1  68.1  ##################
        ring          7      -1  minus wins     5/5       21.6     20.0   6.1  27.8  ###############
        line          7      -1  minus wins     5/5       47.8     32.3  13.1  60.6  ########################

        Certified and settled are median times. 10% and 90% are percentiles of the settling
        time, and the bar is its median. A ? means that --max-time came first.

        """,
    }
  })
}

test "the table shows which times --max-time cut off" with scenarios {
  with_tool(() => {
    command =
      "compare --graph line --nodes 3 --nodes 8 --nodes 40 --margin 0 --trials 5 --max-time 30"
    expect run_command(command) == CommandResult {
      exit_code: 1,
      stdout: """
        graph  nodes  margin  verdict       trials  certified  settled   10%  90%
        line       3       0  an exact tie     5/5        4.1      0.7   0.5  1.0  #
        line       8       0  an exact tie     3/5       27.3     19.3  10.5    ?  ########################
        line      40       0  none             0/5          ?        ?     ?    ?

        Certified and settled are median times. 10% and 90% are percentiles of the settling
        time, and the bar is its median. A ? means that --max-time came first.

        """,
    }
  })
}

test "a trace puts each message and crash between the timeline's rows" with scenarios {
  with_tool(() => {
    input = "vote ann 5\nvote bo -8\nlink ann bo\n"
    command = "run - --trace --seed 717 --crash-rate 0.3 --downtime 0.5"
    expect run_command(command, input: input) == CommandResult {
      exit_code: 0,
      stdout: """
        2 nodes, 1 link, total -3
        + and - hold weight, p and m only lean plus or minus, . is undecided

             time  +  p  .  m  -        held  in transit  nodes
              0.0  1  0  0  0  1          -3           0  +-
              0.283  sent       ann -> bo: offer #1, I hold 5
              0.299  sent       (collector) -> ann: poll for count 1
              0.299  sent       (collector) -> bo: poll for count 1
              0.309  delivered  ann -> bo: offer #1, I hold 5
              0.309  sent       bo -> ann: answer #1, your share is -2
              0.317  delivered  (collector) -> bo: poll for count 1
              0.317  sent       bo -> (collector): minus in count 1
              0.317  duplicated bo -> (collector): minus in count 1
              0.334  delivered  (collector) -> ann: poll for count 1
              0.348  delivered  bo -> ann: answer #1, your share is -2
              0.348  sent       ann -> (collector): minus in count 1
              0.350  delivered  ann -> (collector): minus in count 1
              0.369  delivered  bo -> (collector): minus in count 1
              0.425  delivered  bo -> (collector): minus in count 1
              1.0  0  0  0  0  2          -3           0  --
              1.118  sent       bo -> ann: offer #1, I hold -1
              1.118  crashed    bo, after sending
              1.256  delivered  bo -> ann: offer #1, I hold -1
              1.256  sent       ann -> bo: answer #1, your share is -2
              1.355  lost       ann -> bo: answer #1, your share is -2
              1.396  restarted  bo
              1.479  sent       ann -> bo: offer #2, I hold -1
              1.487  delivered  ann -> bo: offer #2, I hold -1
              1.487  sent       bo -> ann: answer #2, declined
              1.491  delivered  bo -> ann: answer #2, declined
              1.8  0  0  0  0  2          -2          -1  --

        messages:  10 sent, 1 duplicated, 1 lost
        crashes:   1
        canceled:  at 0.3
        settled:   at 0.3
        certified: minus wins, at 1.8, by count 1

        """,
    }
  })
}

test "a run that's out of time ends with a row for that moment, whatever its file's line endings"
    with scenarios {
  with_tool(() => {
    input =
      "link a b # friends\rvote a 4\r\nvote b 0\rlink b a\nvote c -3\rvote d -2\nlink c b\nlink c d"
    command = "run - --max-time 3"
    expect run_command(command, input: input) == CommandResult {
      exit_code: 1,
      stdout: """
        4 nodes, 3 links, total -1
        + and - hold weight, p and m only lean plus or minus, . is undecided

             time  +  p  .  m  -        held  in transit  nodes
              0.0  1  0  1  0  2          -1           0  +.--
              1.0  1  0  0  0  3          -1           0  +---
              2.0  1  0  0  1  2          -3          +2  +-m-
              3.0  1  0  0  1  2          -1           0  +--m

        messages:  42 sent, 1 duplicated, 3 lost
        crashes:   0
        canceled:  not yet
        settled:   not yet
        certified: nothing by 3.0

        """,
    }
  })
}
