// The command line. The comments here are its help.
import cli
import ./experiment { Setup }
import ./moments
import ./shape { NodeCount, Shape, max_complete_nodes, max_nodes }
import ./simulation { Chance, Conditions, Span }

pub type Command =
  | run(file: cli.FileOrDash, Run)  // follow one vote. FILE has `vote NAME N` and `link NAME NAME`
  // compare settling times across graphs and margins
  | compare(files: List<cli.FileOrDash>, Selection, Compare)
  // print CSV of how the votes cancel and the winner spreads, up to --max-time, which is required
  // for example: majority curve --graph ring --margin 1 --max-time 1000 --log
  | curve(files: List<cli.FileOrDash>, Selection, Curve)

pub data Run {
  trace: Bool,  // print every message and crash
}

pub data Compare {
  csv: Bool,  // print every trial as CSV, in place of the table
}

pub data Curve {
  // how many steps from --from to --max-time (times --trials, at most 1000000)
  steps: StepCount = 20,
  from: F64?,  // the first moment, from 0 to below --max-time (0 by default, or 1 with --log)
  log: Bool,   // make each moment the one before times a constant (--from is at least 1e-100)
  each: Bool,  // print every trial, in place of the means
}
  where not log or (from else 1.0) >= 1e-100, "with --log, --from has to be at least 1e-100",
    (from else 0.0) >= 0.0, "--from can't be negative. It has to be at least 0"

// It limits the steps of all an experiment's trials together.
const max_steps = 1_000_000
pub type StepCount = Int where 1 <= it <= max_steps

fn Curve.first_moment(self) -> F64 {
  @from else if @log { 1.0 } else { 0.0 }
}

pub fn Curve.moments(self, max_time: F64) -> List<F64> {
  moments.spaced(@first_moment(), max_time, @steps, @log)
}

// Which experiments to run.
pub data Selection {
  graph: List<Shape>,  // a standard graph (all of them, if there are no files)
  // a size for the standard graphs (36 by default, and at most 4000 for complete)
  nodes: List<NodeCount>,
  // deal out votes of +1 and -1 with this total (by default 0, 1, 2 and 8, or a file's own votes)
  margin: List<Int>,
  trials: TrialCount = 25,  // how many runs of each
}
  where does_complete_fit(graph, nodes),
    "the complete graph has at most 4000 nodes. Use --graph to choose others"

// With --nodes and no --graph, every shape is used.
fn does_complete_fit(shapes: [Shape], sizes: [NodeCount]) -> Bool {
  is_wanted = shapes.is_empty() or shapes.has(:complete)
  not is_wanted or sizes.all(size => size <= max_complete_nodes)
}

const max_trials = 1_000_000
pub type TrialCount = Int where 1 <= it <= max_trials

// Finds an exact majority by pairwise meetings, on a simulated network. In a unit of time, each
// node wakes once on average.
pub data Options {
  seed: Int = 1,               // the same seed gives the same run
  loss: Chance = 0.1,          // the chance that a message is lost
  duplication: Chance = 0.05,  // the chance that a message is sent twice
  // a message's mean travel time (nodes times the smaller of this and --max-time, at most 2000000)
  delay: Span = 0.05,
  crash_rate: Chance = 0.01,  // crashes per node in a unit of time, while a node is up
  downtime: Span = 2.0,       // the mean time that a crashed node stays down
  max_time: Span?,            // give up on a trial at this time
  command: Command,
}
  where command is not :curve(_, _, _) or max_time is not none,
    "curve needs --max-time, from 1e-100 to 1e100",
    does_start_in_time(command, max_time),
    "--from, which is 0 by default and 1 with --log, has to be less than --max-time",
    do_steps_fit(command), "--steps times --trials can be at most 1000000"

fn does_start_in_time(command: Command, max_time: Span?) -> Bool {
  if command is :curve(_, _, how) and max_time is some(last) {
    how.first_moment() < last
  } else {
    true
  }
}

fn do_steps_fit(command: Command) -> Bool {
  if command is :curve(_, request, how) { how.steps * request.trials <= max_steps } else { true }
}

pub Options is cli.Cli { command as "COMMAND" }
pub Command is cli.Cli
pub Run is cli.Cli
pub Compare is cli.Cli
pub Curve is cli.Cli
pub Selection is cli.Cli { graph as "--graph" }

// cli only says "out of range" of a number that needs more than 64 bits, so this gives the limit.
pub fn with_limit(take error: cli.Error) -> cli.Error {
  if error.reason is not :invalid { return error }
  match "{error.name}" {
    "--nodes" => cli.invalid("majority", "--nodes must be 1 to {max_nodes}")
    "--trials" => cli.invalid("majority", "--trials must be 1 to {max_trials}")
    "--steps" => cli.invalid("majority", "--steps must be 1 to {max_steps}")
    else => error
  }
}

pub fn Options.conditions(self) -> Conditions {
  Conditions {
    loss: @loss,
    duplication: @duplication,
    delay: @delay,
    crash_rate: @crash_rate,
    downtime: @downtime,
  }
}

pub fn Options.setup(self, trials: TrialCount) -> Setup {
  Setup { conditions: @conditions(), time_limit: @time_limit(), trials, seed: @seed }
}

pub fn Options.time_limit(self) -> F64 {
  if @max_time is some(limit) { limit } else { F64.infinity() }
}
