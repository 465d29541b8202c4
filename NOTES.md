# Notes

## Rules that must always hold
1. The sum of all votes, including those in unfinished exchanges, never changes, whatever is lost,
   repeated or late, and whichever nodes crash.
2. A certified winner always matches the sign of the original total. That's the exact sum of the votes as
   they're written, before any rounding, or the margin that replaces them.
3. An exact tie is never announced as a win, nor a win as a tie. That too goes by the votes as written.
4. A meeting leaves two nodes with whole numbers that add up as before and differ by at most one.
5. If the graph is connected and some messages get through, a result is certified in the end, even
   when the margin is one vote.
6. Nodes only meet their contacts.
7. The same input, options and seed give the same output.
8. A certificate is final, and every node backs it: by its weight or its leaning, or in a tie, by holding
   no weight.
9. Whenever a comparison or a curve is stopped, its CSV so far is the beginning of what it would have
   printed in full, and has every experiment that was finished.
10. A command that's refused prints nothing on standard output.
11. Every verdict in the CSV matches the sign of the margin beside it.
12. Watching changes nothing. Whichever moments `curve` is asked for, each trial goes exactly as it does in
    `compare` with the same options.
13. In every line of `curve`, `plus_weight` minus `minus_weight` is exactly the margin, whatever was lost
    or crashed.
14. Every line of means counts every trial, and every node in it, once.
15. Rounding treats plus and minus alike.
16. No trial is run whose nodes, times the smaller of `--delay` and `--max-time`, come to more than 2000000.
17. Following the advice of a refusal for rounding always gets the file accepted, with the result of the votes
    as they were written.
18. A curve's moment that's above 0 never prints as zero.

## Other rules that a user would notice
- The collector only counts heads: how many nodes hold weight for each side, and how the others lean. If
  it added up their values, it would know the answer before any meeting. It certifies a winner once all
  agree and some weight is left, and a tie once none is left.
- A node has a little storage that survives a crash, and saves it all at once, before it sends anything.
  A crashed node comes back in the end. The collector doesn't crash, and nobody lies.
- The settling time is the moment from which every node backs the winner, or in a tie, from which no
  weight is left. The time of the certificate is reported beside it.
- A vote may have 1 to 18 decimals, and is rounded by its digits to the nearest whole number, halves away
  from zero. That has to be a 64-bit integer, and the total may be larger. A vote of 0 starts undecided.
- 64 bits reach one further below zero than above it, so -9223372036854775807.5 is accepted, and its
  opposite is too large.
- A file whose rounded total has another sign than its written one is refused, by `curve` too, and however
  short `--max-time` is. With `--margin` its votes aren't used, so each only has to be well formed and fit.
- The power of ten that a refusal advises is at least 10, even where dividing would work, as it can for a tie.
  It may leave decimals, and a larger power may be refused again.
- A file's lines come in any order, and `#` begins a comment. A repeated link counts once. A second vote
  for a name, a link to itself or to a name with no vote, and an empty or disconnected graph are refused.
- A line, and so a comment, ends at LF, CR LF, CR, VT, FF, U+0085, U+2028 or U+2029.
- When a sum is odd, the larger half goes to the node that had less, so single votes wander the graph.
- Votes that cancel exactly leave both nodes undecided. Two nodes with no weight don't change each other.
- A node declines an offer from before its latest count. So counting slows the meetings, by some 5 to 12%
  on a complete graph of 36, and so do long delays and lost polls.
- A node declines an offer while it waits on its own. So under heavy loss nearly all are declined, and at
  `--loss 0.99` six nodes take many minutes.
- The collector reaches every node directly, over the same faulty network, and wakes as often as a node.
- A crash strikes in a node's next step: before it saves, before it sends, or after. Messages that reach
  a node while it's down count as lost. Delays and downtimes are exponential.
- Messages that a crash keeps a node from sending count as neither sent nor lost.
- `--crash-rate` applies to a node while it's up and has no crash pending. So a run has fewer crashes than
  rate × nodes × time: by default, 0.1 gives about 0.08 per node in a unit of time, and 0.5 about 0.21.
- A run waits for a crashed node however long it's down, unless `--max-time` comes first.
- `--loss`, `--duplication` and `--crash-rate` have to be less than 1.
- The timeline's stances count a meeting from when the partner saves it, even if the opener hasn't heard.
- `--margin` deals votes of +1 and -1 at random for each trial, with one 0 if the numbers need it. It
  replaces a file's votes, and can't be larger than the number of nodes.
- With no `--graph`, `compare` and `curve` use every standard graph, unless given files and no `--nodes`.
- A grid is as square as it can be, and doesn't wrap. A random graph is a random tree with about one more
  link for each node. It's drawn once from `--seed`, and shared by the trials.
- An experiment is finished once its lines are written, which is straight after its last trial. A stop
  during that write, as when a pipe's reader has stalled, can leave part of it, and part of a line.
- Too many `--nodes`, `--trials` or `--steps`, or a mistake in a curve's moments, is refused before any file
  is read. The limit on the delay is checked once they're read, before a graph's margins or its rounding.
- Every experiment uses the same trial seeds, so a comparison's rows, or two curves, aren't independent
  samples.
- A file's name goes into the CSV as it was given, even if a spreadsheet would take it for a formula.
- Percentiles go by nearest rank, and count unfinished trials as the slowest.
- `run --seed` replays a trial in the CSV, given the same votes on the same graph and the same options.
- A curve's moments are floating-point numbers, good to about 15 digits, and are only rounded for printing.
  Halves go up, with an exponent too. Moments that print alike still get a line each. A `--from` that's too
  small for a float, such as 1e-400, is 0.
- Only a curve's moments have an exponent. An early time in `run` or `compare` can still print as zero.
- `weight_error` is worked out exactly, and rounded as the means are, halves up.
- The limit on `--steps` times `--trials` counts their defaults, so `--trials 50001` needs fewer `--steps`.
