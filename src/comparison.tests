import ./experiment { Measurement, results_of }
import ./trial { Outcome }

fn win_at(time: F64) -> Measurement {
  outcome = Outcome {
    verdict: :win(:plus),
    canceled_at: 0.0,
    settled_at: time,
    certified_at: time + 1.0,
  }

  Measurement { seed: 5, snapshots: [], outcome }
}

const unfinished = Measurement {
  seed: 6,
  snapshots: [],
  outcome: Outcome { sent: 9, duplicated: 1, lost: 2, crashes: 3 },
}

test "the table shows medians and spreads, and owns up to unfinished trials" {
  rows = [
    results_of("slow", 9, 1, [win_at(48.0), unfinished, win_at(20.0)]),
    results_of("fast", 9, 3, [win_at(6.0), win_at(2.0), win_at(9.0)]),
    results_of("stuck", 9, 0, [unfinished]),
  ]
  expect as_table(rows).lines()[..4] == [
    "graph  nodes  margin  verdict    trials  certified  settled   10%  90%",
    "slow       9      +1  plus wins     2/3       49.0     48.0  20.0    ?  {"#".repeat(24)}",
    "fast       9      +3  plus wins     3/3        7.0      6.0   2.0  9.0  ###",
    "stuck      9       0  none          0/1          ?        ?     ?    ?",
  ]
}

test "the table's columns are the 50th, 10th and 90th percentiles" {
  trials = List.filled_by(100, at => win_at(F64(100 - at)))
  table_row = as_table([results_of("all", 9, 1, trials)]).lines()[1]
  expect table_row.words().list()[6..10] == ["51.0", "50.0", "10.0", "90.0"]
}

test "CSV has a line for each trial" {
  results = results_of("a,b", 9, 1, [win_at(2.5), unfinished])
  expect csv_header
    == "graph,nodes,margin,seed,verdict,canceled,settled,certified,sent,duplicated,lost,crashes"
  expect as_csv(results).lines()
    == [`"a,b",9,1,5,plus wins,0.0000,2.5000,3.5000,0,0,0,0`, `"a,b",9,1,6,none,,,,9,1,2,3`]
}
