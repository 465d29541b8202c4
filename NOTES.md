# Notes

## Open questions about the spec
- **What does the collector count?** If it added up the nodes' values, it would know the answer before
  any meeting. So it only counts heads: how many nodes hold weight for each side, and how the others
  lean. It certifies a winner once all agree and some weight is left, and a tie once none is left.
- **What survives a crash?** We take it that a node has a little storage that it saves all at once,
  before it sends anything, and that it comes back in the end. The collector doesn't crash, and nobody lies.
- **What is the settling time?** We take it to be the moment from which every node backs the winner,
  or in a tie, from which no weight is left. The time of the certificate is reported beside it.

## Rules that must always hold
1. The sum of all votes, including those in unfinished exchanges, never changes, whatever is lost,
   repeated or late, and whichever nodes crash.
2. A certified winner always matches the sign of the original total.
3. An exact tie is never announced as a win, nor a win as a tie.
4. A meeting leaves two nodes with whole numbers that add up as before and differ by at most one.
5. If the graph is connected and some messages get through, a result is certified in the end, even
   when the margin is one vote.
6. Nodes only meet their contacts.
7. The same input, options and seed give the same output.
