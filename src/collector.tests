test "only the silent nodes are polled again, and a repeated report counts once" {
  var collector = Collector(2)
  for _ in 0..2 {
    collector.receive_report(Report { from: 0, round: 1, stance: :plus })
  }

  expect collector.wake() == [Poll { to: 1, round: 1 }]
  expect collector.verdict is none
}

test "a split count is followed by another, which ignores late reports" {
  var collector = Collector(2)
  collector.receive_report(Report { from: 0, round: 1, stance: :plus })
  collector.receive_report(Report { from: 1, round: 1, stance: :minus })
  expect collector.wake() == [Poll { to: 0, round: 2 }, Poll { to: 1, round: 2 }]

  for from in 0..2 {
    collector.receive_report(Report { from, round: 2, stance: :undecided })
  }

  collector.receive_report(Report { from: 0, round: 1, stance: :plus })
  expect collector.wake().is_empty()
  expect collector.verdict == :tie
}
