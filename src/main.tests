// What the tests in commands/ share. They run the real main on a simulated machine.
import server/scenarios { CommandResult, run_command }
import ./simulation { Conditions }
import ./trial { Outcome }

pub const pair = "vote ann 7\nvote bo -2\nlink ann bo\n"

// Its votes take long enough to cancel that every kind of fault comes up.
const chain = """
  vote a 1000001
  vote b 0
  vote c 0
  vote d 0
  vote e -1000000
  link a b
  link b c
  link c d
  link d e
  """

pub const two_labs: [u8] = embed "../examples/two-labs.txt"

pub fn with_tool(scene: fn()) {
  scenarios.run(
    main,
    autostart: false,
    files: [("pair", pair), ("chain", chain), ("examples/two-labs.txt", two_labs)],
    scene,
  )
}

pub fn printed_csv(header: Str, lines: [Str], exit_code: u8 = 0) -> CommandResult {
  CommandResult { exit_code, stdout: "{header}\n{lines.join("\n")}\n" }
}

// The lines of a command's CSV below the header, as cells.
pub fn cells_of(command: Str) -> List<List<Text>> {
  lines = run_command(command).stdout.lines().map(line => "{line}")
  expect lines.size > 1
  lines[1..].map(line => line.split(',').map(cell => "{cell}"))
}

pub fn number_in(cell: Str) -> F64 { cell.to_float() else panic("the cell has a number") }

pub const csv_header =
  "graph,nodes,margin,seed,verdict,canceled,settled,certified,sent,duplicated,lost,crashes"

pub const each_header = "graph,nodes,margin,seed,time,plus,lean_plus,undecided,lean_minus,minus,plus_weight,minus_weight,settled,certified"

// A trial with this option ends before its first step.
pub const no_time = "--max-time 1e-9"

// As README.md gives them.
pub const defaults = Conditions {
  loss: 0.1,
  duplication: 0.05,
  delay: 0.05,
  crash_rate: 0.01,
  downtime: 2.0,
}

pub fn each_network_option() -> (Str, Conditions) {
  each(
    ("", defaults),
    ("--loss 0.4", Conditions { ..defaults, loss: 0.4 }),
    ("--duplication 0.4", Conditions { ..defaults, duplication: 0.4 }),
    ("--delay 0.4", Conditions { ..defaults, delay: 0.4 }),
    ("--crash-rate 0.4", Conditions { ..defaults, crash_rate: 0.4 }),
    ("--downtime 0.4", Conditions { ..defaults, downtime: 0.4 }),
  )
}

// Runs a trial without going through the command line.
pub fn outcome_on_chain(conditions: Conditions, seed: Int) -> Outcome {
  group = group_file.parse(chain)
  var trial = Trial(group, conditions, seed)
  trial.run_until(100_000.0, (_, _) => {})
  expect trial.outcome.crashes > 0  // Or else the downtime wouldn't matter.
  trial.outcome
}
