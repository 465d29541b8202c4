// The rules that the collector follows. It takes numbered counts, one after another, until one
// shows a verdict. It never learns how large a vote is.
import ./census { Census, Verdict }
import ./message { Poll, Report }
import ./vote { Stance }

pub type Collector {
  pub readonly round: Int = 1,          // the number of the count that it's taking
  pub readonly reports: List<Stance?>,  // by node, for this round
  pub readonly verdict: Verdict? = none,
}

pub fn Collector.new(node_count: Size) -> Collector {
  Collector { reports: List.filled(node_count, none) }
}

// Certifies a full count or begins the next one, and polls each node that has yet to report.
pub fn Collector.wake(edit self) -> List<Poll> {
  claim every poll in result { poll.round == @round and poll.to < @reports.size }

  if @verdict is none and @reports.all(report => report is not none) {
    @verdict = verdict_of(@reports)
    if @verdict is none {
      @round += 1
      @reports = List.filled(@reports.size, none)
    }
  }

  var polls = List<Poll>()
  for to, report in @reports {
    if report is none { polls.push(Poll { to, round: @round }) }
  }

  polls
}

pub fn Collector.receive_report(edit self, report: Report) {
  if report.round == @round { @reports[report.from] = report.stance }
}

fn verdict_of(reports: [Stance?]) -> Verdict? {
  claim if result is some(verdict) {
    (verdict == :win(:plus)) == reports.has(:plus)
      and (verdict == :win(:minus)) == reports.has(:minus)
  }

  // There's a verdict just when no weight is left, or all back one side.
  claim (result is not none)
    == (not (reports.has(:plus) or reports.has(:minus))
      or not (reports.has(:undecided) or reports.has(:leans_minus) or reports.has(:minus))
      or not (reports.has(:undecided) or reports.has(:leans_plus) or reports.has(:plus)))

  Census.of(reports.filter_map(report => report)).verdict()
}
