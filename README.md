# Exact majority by encounters

Tiny nodes find the sign of the sum of their votes by meeting in pairs, on a simulated network that
loses, repeats and reorders messages, and crashes nodes in the middle of a step.

- **Meeting.** Two nodes average their votes in whole numbers, so opposite votes cancel. A node that's
  left with 0 leans toward the side that it last saw ahead, so the surviving side spreads.
- **Handshake.** One node freezes its vote and offers it until it's answered. The other saves the first
  one's share in a receipt, and gives the same answer however often it's asked.
- **Certificate.** A collector takes consistent head counts while the meetings go on. It announces a
  winner when all back one side and some weight is left, and a tie when no weight is left.

Build it with `stet build`, which writes `tmp/main`.

## Follow one vote

A file has lines of `vote NAME NUMBER` and `link NAME NAME`, as in
[examples/two-labs.txt](examples/two-labs.txt). The graph has to be connected. `-` is standard input.

    $ tmp/main run examples/two-labs.txt
    6 nodes, 7 links, total +1
    + and - hold weight, p and m only lean plus or minus, . is undecided

         time  +  p  .  m  -        held  in transit  nodes
          0.0  2  0  0  0  4          +1           0  ++----
          1.0  3  0  0  0  3          +1           0  +++---
          2.0  3  0  0  0  3          +2          -1  +++---
          4.0  3  0  0  0  3          +2          -1  +++---
          8.0  3  0  0  0  3          +2          -1  +++---
         16.0  3  0  0  0  3          +1           0  +++---
         32.0  2  1  0  2  1          +1           0  p++m-m
         64.0  1  4  0  1  0          +1           0  pp+pmp
         74.7  1  5  0  0  0          +2          -1  ppp+pp

    messages:  1292 sent, 74 duplicated, 183 lost
    crashes:   4
    canceled:  at 43.4
    settled:   at 73.5
    certified: plus wins, at 74.7, by count 28

`held` and `in transit` always add up to the total. `canceled` is when at most one side had weight left,
and `settled` is when every node backed the winner, or in a tie, when no weight was left. Add `--trace` to
see every message and crash.

## Compare graphs and margins

    $ tmp/main compare --graph complete --graph ring --margin 0 --margin 1 --margin 8
    graph     nodes  margin  verdict       trials  certified  settled    10%    90%
    complete     36       0  an exact tie   25/25       61.5     53.1   24.8  143.8  ###
    complete     36      +1  plus wins      25/25      162.4    155.6   87.9  244.8  #######
    complete     36      +8  plus wins      25/25       32.5     23.4   14.2   39.1  #
    ring         36       0  an exact tie   25/25      222.2    215.8  115.1  391.3  ##########
    ring         36      +1  plus wins      25/25      573.0    565.3  366.5  963.9  ########################
    ring         36      +8  plus wins      25/25       95.8     86.1   20.4  138.2  ####

    Certified and settled are median times. 10% and 90% are percentiles of the settling
    time, and the bar is its median. A ? means that --max-time came first.

The standard graphs are complete, random, grid, star, ring and line. You can add your own, and get
every trial as CSV:

    tmp/main compare
    tmp/main compare examples/two-labs.txt --graph ring --nodes 6 --margin 1
    tmp/main compare --graph ring --nodes 16 --nodes 32 --nodes 64 --margin 1 --trials 100 --csv

## The network

Time is continuous, and each node wakes to make or repeat an offer once in a unit, on average. Both
commands take these options. For a nearly perfect network, use
`--loss 0 --duplication 0 --crash-rate 0 --delay 1e-6`.

| Option | Default | Meaning |
|-|-|-|
| `--loss` | 0.1 | the chance that a message is lost |
| `--duplication` | 0.05 | the chance that a message is sent twice |
| `--delay` | 0.05 | a message's mean travel time |
| `--crash-rate` | 0.01 | crashes per node in a unit of time |
| `--downtime` | 2 | the mean time that a crashed node stays down |
| `--max-time` | none | when to give up on a trial |
| `--seed` | 1 | the same seed gives the same output |

The exit code is 0 if every trial was certified, 1 if one ran out of time, and 2 for a mistake in the
input. The work grows as nodes × time: a margin of one among 1,000 nodes takes seconds a trial on a grid, and
much longer on a line.

## How sure is it?

**Proved,** for any number of nodes and any order of meetings, losses, repeats and crashes
([src/network.stet](src/network.stet), [src/vote.stet](src/vote.stet)):
- The sum of all votes, including those in unfinished exchanges, never changes.
- A certified winner matches the sign of the original total. An exact tie is never certified as a win,
  nor a win as a tie.
- Averaging leaves two whole numbers that add up as before and differ by at most one.

The proofs are of the same code that the commands run. They take it that a node saves each step all at
once before it sends anything, and that no message is forged or corrupted.

**Only tested:** that a result is reached at all, that nodes only meet their contacts, that a seed repeats
its run, reading the file, printing the results, and the measured times. One test checks the mean settling
time on a complete graph against its exact formula.

To read the rules, start with [src/node.stet](src/node.stet) and [src/collector.stet](src/collector.stet).
