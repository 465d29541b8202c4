// The command line. The comments here are its help.
import cli
import ./shape { NodeCount, Shape }
import ./simulation { Chance, Conditions, Span }

pub type Command =
  | run(file: cli.FileOrDash, Run)  // follow one vote. FILE has `vote NAME N` and `link NAME NAME`
  // compare settling times across graphs and margins
  | compare(files: List<cli.FileOrDash>, Compare)

pub data Run {
  trace: Bool,  // print every message and crash
}

pub data Compare {
  graph: List<Shape>,      // a standard graph (all of them, if there are no files)
  nodes: List<NodeCount>,  // a size for the standard graphs (36 by default)
  // deal out votes of +1 and -1 with this total (by default 0, 1, 2 and 8, or a file's own votes)
  margin: List<Int>,
  trials: TrialCount = 25,  // how many runs of each
  csv: Bool = false,        // print every trial as CSV, in place of the table
}

pub type TrialCount = Int where 1 <= it <= 4_294_967_295

// Finds an exact majority by pairwise meetings, on a simulated network. In a unit of time, each
// node wakes once on average.
pub data Options {
  seed: Int = 1,               // the same seed gives the same run
  loss: Chance = 0.1,          // the chance that a message is lost
  duplication: Chance = 0.05,  // the chance that a message is sent twice
  delay: Span = 0.05,          // a message's mean travel time
  crash_rate: Chance = 0.01,   // crashes per node in a unit of time
  downtime: Span = 2.0,        // the mean time that a crashed node stays down
  max_time: Span?,             // give up on a trial at this time
  command: Command,
}

pub Options is cli.Cli { command as "COMMAND" }
pub Command is cli.Cli
pub Run is cli.Cli
pub Compare is cli.Cli { graph as "--graph" }

pub fn Options.conditions(self) -> Conditions {
  Conditions {
    loss: @loss,
    duplication: @duplication,
    delay: @delay,
    crash_rate: @crash_rate,
    downtime: @downtime,
  }
}

pub fn Options.time_limit(self) -> F64 {
  if @max_time is some(limit) { limit } else { F64.infinity() }
}
