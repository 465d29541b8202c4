// These tests run the real main on a simulated machine.
import server/scenarios { CommandResult, run_command, write_file }
import ./samples { file_of }
import ./simulation { Conditions }
import ./trial { Outcome }

pub const pair = "vote ann 7\nvote bo -2\nlink ann bo\n"

// Its votes take long enough to cancel that every kind of fault comes up.
const chain = """
  vote a 1000001
  vote b 0
  vote c 0
  vote d 0
  vote e -1000000
  link a b
  link b c
  link c d
  link d e
  """

pub const two_labs: [u8] = embed "../examples/two-labs.txt"

pub fn with_tool(scene: fn()) {
  scenarios.run(
    main,
    autostart: false,
    files: [("pair", pair), ("chain", chain), ("examples/two-labs.txt", two_labs)],
    scene,
  )
}

const readme: [u8] = embed "../README.md"

pub fn printed_csv(header: Str, lines: [Str], exit_code: u8 = 0) -> CommandResult {
  CommandResult { exit_code, stdout: "{header}\n{lines.join("\n")}\n" }
}

// The lines of a command's CSV below the header, as cells.
pub fn cells_of(command: Str) -> List<List<Text>> {
  lines = run_command(command).stdout.lines().map(line => "{line}")
  expect lines.size > 1
  lines[1..].map(line => line.split(',').map(cell => "{cell}"))
}

pub fn number_in(cell: Str) -> F64 { cell.to_float() else panic("the cell has a number") }

pub const csv_header =
  "graph,nodes,margin,seed,verdict,canceled,settled,certified,sent,duplicated,lost,crashes"

// A trial with this option ends before its first step.
pub const no_time = "--max-time 1e-9"

test "the help gives the limits" with scenarios {
  (option, limit) = each(
    ("--nodes", "1 to 1000000)"),
    ("--nodes", "at most 4000 for complete"),
    ("--trials", "1 to 1000000)"),
    ("--delay", "--max-time, at most 2000000)"),
  )
  with_tool(() => {
    help = run_command("compare --help").stdout
    expect help.lines().any(line => line.trim().starts_with(option) and line.contains(limit))
  })
}

// As README.md gives them.
pub const defaults = Conditions {
  loss: 0.1,
  duplication: 0.05,
  delay: 0.05,
  crash_rate: 0.01,
  downtime: 2.0,
}

pub fn each_network_option() -> (Str, Conditions) {
  each(
    ("", defaults),
    ("--loss 0.4", Conditions { ..defaults, loss: 0.4 }),
    ("--duplication 0.4", Conditions { ..defaults, duplication: 0.4 }),
    ("--delay 0.4", Conditions { ..defaults, delay: 0.4 }),
    ("--crash-rate 0.4", Conditions { ..defaults, crash_rate: 0.4 }),
    ("--downtime 0.4", Conditions { ..defaults, downtime: 0.4 }),
  )
}

// Runs a trial without going through the command line.
pub fn outcome_on_chain(conditions: Conditions, seed: Int) -> Outcome {
  group = group_file.parse(chain)
  var trial = Trial(group, conditions, seed)
  trial.run_until(100_000.0, (_, _) => {})
  expect trial.outcome.crashes > 0  // Or else the downtime wouldn't matter.
  trial.outcome
}

pub const each_header = "graph,nodes,margin,seed,time,plus,lean_plus,undecided,lean_minus,minus,plus_weight,minus_weight,settled,certified"

test "run rounds votes that have decimals" with scenarios {
  with_tool(() => {
    answer = run_command("run -", input: file_of(["2.6", "-1.25", "0.4", "+3.0", "-2"]))
    expect answer == CommandResult {
      exit_code: 0,
      stdout: """
        5 nodes, 4 links, total +3
        + and - hold weight, p and m only lean plus or minus, . is undecided

             time  +  p  .  m  -        held  in transit  nodes
              0.0  2  0  1  0  2          +3           0  +-.+-
              1.0  2  0  0  1  2          +3           0  +m-+-
              2.0  4  0  0  0  1          +3           0  ++++-
              3.7  3  2  0  0  0          +3           0  ++pp+

        messages:  92 sent, 6 duplicated, 3 lost
        crashes:   0
        canceled:  at 2.3
        settled:   at 3.3
        certified: plus wins, at 3.7, by count 5

        """,
    }
  })
}

test "curve's weights are those of the rounded votes, with halves away from zero" with scenarios {
  with_tool(() => {
    input = file_of(["2.5", "-0.5", "0.5", "-6.5", "-0.49"])
    command = "curve - --max-time 4 --steps 2 --trials 1 --each"
    expect run_command(command, input: input) == printed_csv(each_header, [
      "-,5,-4,197854906617799,0.0000,2,0,1,0,2,4,8,0,0",
      "-,5,-4,197854906617799,2.0000,2,0,1,0,2,3,7,0,0",
      "-,5,-4,197854906617799,4.0000,2,0,1,0,2,3,7,0,0",
    ])
  })
}

test "rounding goes by the digits, however large the vote" with scenarios {
  with_tool(() => {
    input = file_of(["9223372036854775807.4", "-9007199254740992.5", "0.499999999999999999"])
    command = "curve - --max-time 1 --steps 1 --trials 1 --each"
    expect run_command(command, input: input) == printed_csv(each_header, [
      "-,3,9214364837600034814,197854906617799,0.0000,1,0,1,0,1,9223372036854775807,9007199254740993,0,0",
      "-,3,9214364837600034814,197854906617799,1.0000,2,0,0,0,1,9218868437227405311,4503599627370497,0,0",
    ])
  })
}

test "votes that tie both as written and once rounded are a tie" with scenarios {
  with_tool(() => {
    write_file("readings.txt", file_of(["1.5", "-0.25", "0.25", "-1.50"]))
    expect run_command("compare readings.txt --csv --trials 2") == printed_csv(csv_header, [
      "readings.txt,4,0,197854906617799,an exact tie,13.5223,13.5223,15.7949,147,6,17,0",
      "readings.txt,4,0,146489885476662,an exact tie,29.5038,29.5038,31.1462,359,17,39,0",
    ])
  })
}

test "--margin replaces votes that have decimals, whatever rounding does to their total"
    with scenarios {
  with_tool(() => {
    write_file(
      "readings.txt",
      each(file_of(["7.75", "0.9", "-1.1"]), file_of(["0.4", "0.4", "-0.6"])),
    )
    expect run_command("compare readings.txt --margin -1 --csv --trials 2")
      == printed_csv(csv_header, [
        "readings.txt,3,-1,197854906617799,minus wins,0.8120,4.5551,8.8682,80,2,12,1",
        "readings.txt,3,-1,146489885476662,minus wins,0.7174,3.7357,4.4765,41,1,4,0",
      ])
    expect cells_of("curve readings.txt --margin -1 {no_time}").all(line => line[2] == "-1")
  })
}

test "the help and the README say that the crash rate applies while a node is up" with scenarios {
  with_tool(() => {
    help = run_command(each("--help", "run --help", "compare --help")).stdout
    for text in [help.bytes, readme] {
      line = text.split('\n')
        .first_where(line => line.contains("--crash-rate") and line.contains("0.01"))
      expect line is some(found) and found.contains("while a node is up")
    }
  })
}

test "the README warns that the network adds to weight_error, and names the one to use" {
  text = readme.utf8() else panic("the README is text")
  warning = text.split_text("\n\n").first_where(part => part.contains("collective effect"))
  expect warning is some(found)
    and found.contains("weight_error")
    and found.contains("--loss 0 --duplication 0 --crash-rate 0 --delay 1e-6")
}

test "the help has an example of curve, which works" with scenarios {
  with_tool(() => {
    help = run_command(each("--help", "curve --help")).stdout
    example = help.cut_text("for example: majority ").1 else panic("there's an example")
    expect example.starts_with("curve ") and cells_of(example.lines()[0]).size == 21
  })
}

// This also notices a change that gives an old seed a different run.
test "the README's examples show what the commands print" with scenarios {
  command = each(
    "run examples/two-labs.txt",
    "compare --graph complete --graph ring --margin 0 --margin 1 --margin 8",
    "curve --graph ring --margin 1 --max-time 1000 --log --steps 6",
  )
  with_tool(() => {
    lines = run_command(command).stdout.lines().map(line => "    {line}")
    shown = lines.map(line => line.trim_end()).join("\n")
    expect readme.contains("    $ tmp/main {command}\n{shown}\n\n")
  })
}
