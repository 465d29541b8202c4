// The limit on the messages that a trial may pile up. Nodes go on sending while their messages
// travel, so each adds to the pile for as long as the delay, or until the trial is stopped.
import ./refusal { Refusal }

const max_backlog = 2_000_000

pub spec fn is_within_limit(nodes: Size, delay: F64, time_limit: F64) -> Bool {
  F64(nodes) * min(delay, time_limit) <= 2_000_000.0
}

pub fn check(name: Str, nodes: Size, delay: F64, time_limit: F64) {
  claim succeeds == is_within_limit(nodes, delay, time_limit)

  if F64(nodes) * min(delay, time_limit) <= F64(max_backlog) { return }
  fail Refusal {
    reason: "{name}: too many messages would pile up. The number of nodes, here {nodes}, times the"
      + " smaller of --delay and --max-time can be at most {max_backlog}",
  }
}
