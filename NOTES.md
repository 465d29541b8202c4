# Notes

## Open questions about the spec
- **What does the collector count?** If it added up the nodes' values, it would know the answer before
  any meeting. So it only counts heads: how many nodes hold weight for each side, and how the others
  lean. It certifies a winner once all agree and some weight is left, and a tie once none is left.
- **What survives a crash?** We take it that a node has a little storage that it saves all at once,
  before it sends anything, and that it comes back in the end. The collector doesn't crash, and nobody lies.
- **What is the settling time?** We take it to be the moment from which every node backs the winner,
  or in a tie, from which no weight is left. The time of the certificate is reported beside it.
- **May counting slow the meetings?** Today it does, since a node declines an offer from before its latest
  count. That adds some 5 to 12% to the settling time on a complete graph of 36. Rarer counts would add
  less, but certify later.
- **Should a waiting node decline offers?** Today it does, so under heavy loss nearly all are declined, and
  at `--loss 0.99` six nodes take many minutes. Resending an offer sooner would help, and change every time.
- **Should `--crash-rate` count a node's downtime?** Today it doesn't, so 0.1 gives about 0.08 crashes per
  node in a unit of time, and 0.5 gives about 0.21.
- **Should `compare`'s rows be independent?** Today each row's trials use the same seeds, so similar graphs
  can share a trial's luck. A statistical test between two rows mustn't treat them as independent.

## Rules that must always hold
1. The sum of all votes, including those in unfinished exchanges, never changes, whatever is lost,
   repeated or late, and whichever nodes crash.
2. A certified winner always matches the sign of the original total.
3. An exact tie is never announced as a win, nor a win as a tie.
4. A meeting leaves two nodes with whole numbers that add up as before and differ by at most one.
5. If the graph is connected and some messages get through, a result is certified in the end, even
   when the margin is one vote.
6. Nodes only meet their contacts.
7. The same input, options and seed give the same output.
8. A certificate is final, and every node backs it: by its weight or its leaning, or in a tie, by holding
   no weight.

## Other rules that a user would notice
- A vote is any 64-bit integer, and the total may be larger. A vote of 0 starts undecided.
- A file's lines come in any order, and `#` begins a comment. A repeated link counts once. A second vote
  for a name, a link to itself or to a name with no vote, and an empty or disconnected graph are refused.
- A line, and so a comment, ends at LF, CR LF, CR, VT, FF, U+0085, U+2028 or U+2029.
- When a sum is odd, the larger half goes to the node that had less, so single votes wander the graph.
- Votes that cancel exactly leave both nodes undecided. Two nodes with no weight don't change each other.
- A node declines an offer while it waits on its own, or if the offer is from before its latest count.
  So long delays and lost polls slow the meetings too.
- The collector reaches every node directly, over the same faulty network, and wakes as often as a node.
- A crash strikes in a node's next step: before it saves, before it sends, or after. Messages that reach
  a node while it's down count as lost. Delays and downtimes are exponential.
- Messages that a crash keeps a node from sending count as neither sent nor lost.
- `--crash-rate` applies to a node while it's up and has no crash pending. So a run has fewer crashes than
  rate × nodes × time, and far fewer if the rate is high or the downtime long.
- `--loss`, `--duplication` and `--crash-rate` have to be less than 1.
- The timeline's stances count a meeting from when the partner saves it, even if the opener hasn't heard.
- `--margin` deals votes of +1 and -1 at random for each trial, with one 0 if the numbers need it. It
  replaces a file's votes, and can't be larger than the number of nodes.
- With no `--graph`, `compare` uses every standard graph, unless it's given files and no `--nodes`.
- A grid is as square as it can be, and doesn't wrap. A random graph is a random tree with about one more
  link for each node. It's drawn once from `--seed`, and shared by the trials.
- Percentiles go by nearest rank, and count unfinished trials as the slowest.
- `run --seed` replays a trial in the CSV, given the same votes on the same graph and the same options.
