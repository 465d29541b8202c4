# Notes

## Rules that must always hold
1. The sum of all votes, including those in unfinished exchanges, never changes, whatever is lost,
   repeated or late, and whichever nodes crash.
2. Every verdict that's certified or printed matches the sign of the original total, and of the margin
   beside it. So an exact tie is never announced as a win, nor a win as a tie. The original total is the exact
   sum of the votes as they're written, before any rounding, or the margin that replaces them.
3. A certificate is final, and every node backs it: by its weight or its leaning, or in a tie, by holding
   no weight.
4. If the graph is connected and some messages get through, a result is certified in the end, even
   when the margin is one vote.
5. Nodes only meet their contacts. A meeting leaves two whole numbers that add up as before and differ by
   at most one.
6. The same input, options and seed give the same output, and the same trials. Whichever moments `curve` is
   asked for, each trial goes exactly as it does in `compare`.
7. In every line of `curve`, each node counts once, and `plus_weight` minus `minus_weight` is exactly the
   margin, whatever was lost or crashed. A line of means counts every trial once.
8. A curve's moment that's above 0 never prints as zero.
9. Whenever a comparison or a curve is stopped, its CSV so far is the beginning of what it would have
   printed in full, and has every experiment that was finished.
10. A command that's refused prints nothing on standard output.
11. No trial is run whose nodes, times the smaller of `--delay` and `--max-time`, come to more than 2000000.
12. Rounding treats plus and minus alike.
13. Following the advice of a refusal for rounding always gets the file accepted, with the result of the votes
    as they were written.

## Other rules that a user would notice

### Files
- A file's lines come in any order, and `#` begins a comment. A repeated link counts once. A second vote
  for a name, a link to itself or to a name with no vote, and a file with no votes are refused.
- A line, and so a comment, ends at LF, CR LF, CR, VT, FF, U+0085, U+2028 or U+2029.
- The total may need more than 64 bits. A vote can reach one further below zero than above it, so
  -9223372036854775807.5 is accepted, and its opposite is too large.
- A file's votes have to be well formed and fit, even when `--margin` replaces them.
- The power of ten that a refusal advises is at least 10, even where dividing would work, as it can for a tie.
  It may leave decimals, and a larger power may be refused again.

### Meetings and faults
- When a sum is odd, the larger half goes to the node that had less, so single votes wander the graph.
- Votes that cancel exactly leave both nodes undecided. Two nodes with no weight don't change each other.
- A node declines an offer from before its latest count. So counting slows the meetings, by some 5 to 12%
  on a complete graph of 36, and so do long delays and lost polls.
- A node declines an offer while it waits on its own. So under heavy loss nearly all are declined, and at
  `--loss 0.99` six nodes take many minutes.
- The collector reaches every node directly, over the same faulty network, and wakes as often as a node.
- A crash strikes in a node's next step: before it saves, before it sends, or after. Messages that reach
  a node while it's down count as lost. Delays and downtimes are exponential.
- Messages that a crash keeps a node from sending count as neither sent nor lost.
- `--crash-rate` doesn't apply to a node that has a crash pending. So a run has fewer crashes than
  rate × nodes × time: by default, 0.1 gives about 0.08 per node in a unit of time, and 0.5 about 0.21.
- A crashed node comes back in the end. A run waits for it however long that takes, unless `--max-time`
  comes first.
- `--loss`, `--duplication` and `--crash-rate` have to be less than 1.

### Experiments
- `--margin` deals one vote of 0 if the numbers need it. It can't be larger than the number of nodes.
- With no `--graph`, `compare` and `curve` use every standard graph, unless given files and no `--nodes`.
- A grid is as square as it can be, and doesn't wrap. A random graph is a random tree with about one more
  link for each node. It's drawn once from `--seed`, and shared by the trials.
- The limit on `--steps` times `--trials` counts their defaults, so `--trials 50001` needs fewer `--steps`.
- Too many `--nodes`, `--trials` or `--steps`, or a mistake in a curve's moments, is refused before any file
  is read. The limit on the delay is checked once they're read, before a graph's margins or its rounding.
- `run --seed` replays a trial in the CSV, given the same votes on the same graph and the same options.

### Output
- An experiment is finished once its lines are written. A stop during that write, as when a pipe's reader
  has stalled, can leave part of it, and part of a line.
- A file's name goes into the CSV as it was given, even if a spreadsheet would take it for a formula.
- The timeline's stances count a meeting from when the partner saves it, even if the opener hasn't heard.
- Percentiles go by nearest rank, and count unfinished trials as the slowest.
- A curve's moments are floating-point numbers, good to about 15 digits, and are only rounded for printing.
  Halves go up, with an exponent too. Moments that print alike still get a line each. A `--from` that's too
  small for a float, such as 1e-400, is 0.
- `weight_error` is worked out exactly, and rounded as the means are, halves up.
