# Exact majority by encounters

This program is for physics students who want to see how local encounters can produce an exact group decision.
You give it a contact graph with a signed vote on each node. The nodes only ever meet in pairs, on a simulated
network that loses messages and crashes nodes, and yet they all find out which side is ahead, even if it's by
one vote. The program compares how long that takes on different graphs, and with narrower or wider margins.

Its three main rules are proved, and much of the rest is only tested. [How sure is it?](#how-sure-is-it) says which.

## Find a majority, and compare settling times

Build the program with `stet build`, which writes `tmp/main`. Then describe a group in a file, with a line of
`vote NAME NUMBER` for each node, and a line of `link NAME NAME` for each pair that can meet. The graph has to be
connected. This one comes with the program:

    $ cat examples/two-labs.txt
    # Two labs that only talk through cy and di. Most people vote minus, but the total is +1.
    vote ann 9
    vote bo 4
    vote cy -1
    vote di -3
    vote ed -3
    vote flo -5

    link ann bo
    link bo cy
    link cy ann
    link cy di
    link di ed
    link ed flo
    link flo di

`compare` runs 25 trials of it, each with its own random meetings and faults:

    $ tmp/main compare examples/two-labs.txt
    graph                  nodes  margin  verdict    trials  certified  settled   10%   90%
    examples/two-labs.txt      6      +1  plus wins   25/25       47.4     42.3  24.4  61.7  ########################

    Certified and settled are median times. 10% and 90% are percentiles of the settling
    time, and the bar is its median. A ? means that --max-time came first.

The margin is the sum of the votes, and all 25 trials found that plus wins. A trial has *settled* once every node
backs the winner, or in a tie, once all the votes have canceled. It's *certified* a little later, when a head count
confirms that. In a unit of time, each node wakes once on average, to make or repeat an offer to meet.

To see what the graph and the margin do to those times, choose some standard graphs. They have 36 nodes unless
you give `--nodes`. For each trial, `--margin` deals out votes of +1 and -1 at random, which add up to that margin.

    $ tmp/main compare --graph complete --graph ring --margin 0 --margin 1 --margin 8
    graph     nodes  margin  verdict       trials  certified  settled    10%    90%
    complete     36       0  an exact tie   25/25       61.5     53.1   24.8  143.8  ###
    complete     36      +1  plus wins      25/25      162.4    155.6   87.9  244.8  #######
    complete     36      +8  plus wins      25/25       32.5     23.4   14.2   39.1  #
    ring         36       0  an exact tie   25/25      222.2    215.8  115.1  391.3  ##########
    ring         36      +1  plus wins      25/25      573.0    565.3  366.5  963.9  ########################
    ring         36      +8  plus wins      25/25       95.8     86.1   20.4  138.2  ####

    Certified and settled are median times. 10% and 90% are percentiles of the settling
    time, and the bar is its median. A ? means that --max-time came first.

Each row is an *experiment*, which is all the trials of one graph, size and margin. The standard graphs are
complete, random, grid, star, ring and line, and the first command below tries them all. The second sets your own
graph beside a ring, and the third prints every trial as CSV.

    tmp/main compare
    tmp/main compare examples/two-labs.txt --graph ring --nodes 6 --margin 1
    tmp/main compare --graph ring --nodes 16 --nodes 32 --nodes 64 --margin 1 --trials 100 --csv

The rows of a comparison share their trial seeds, so they aren't independent samples. Similar graphs can
share a trial's luck, and a statistical test between two rows has to allow for that.

## How the nodes decide

- When two nodes meet, they average their votes in whole numbers, so opposite votes cancel. What a node has left is
  its *weight*. A node that's left with 0 leans toward the side that it last saw ahead, so the surviving side spreads.
- A handshake keeps the votes intact when messages are lost, repeated or reordered, or a node crashes in the middle
  of a step. One node freezes its vote and offers it until it's answered. The other saves the first one's share in
  a receipt, and gives the same answer however often it's asked.
- A collector takes consistent head counts while the meetings go on, and never adds up the votes. It certifies a
  winner when all back one side and some weight is left, and a tie when no weight is left.

To read these rules in the code, start with [src/node.stet](src/node.stet) and [src/collector.stet](src/collector.stet).

## Follow one trial

`run` prints a timeline of a single trial.

    $ tmp/main run examples/two-labs.txt
    6 nodes, 7 links, total +1
    + and - hold weight, p and m only lean plus or minus, . is undecided

         time  +  p  .  m  -        held  in transit  nodes
          0.0  2  0  0  0  4          +1           0  ++----
          1.0  3  0  0  0  3          +1           0  +++---
          2.0  3  0  0  0  3          +2          -1  +++---
          4.0  3  0  0  0  3          +2          -1  +++---
          8.0  3  0  0  0  3          +2          -1  +++---
         16.0  3  0  0  0  3          +1           0  +++---
         32.0  2  1  0  2  1          +1           0  p++m-m
         64.0  1  4  0  1  0          +1           0  pp+pmp
         74.7  1  5  0  0  0          +2          -1  ppp+pp

    messages:  1292 sent, 74 duplicated, 183 lost
    crashes:   4
    canceled:  at 43.4
    settled:   at 73.5
    certified: plus wins, at 74.7, by count 28

The weight that's `held` and the weight `in transit` always add up to the total. `canceled` is when at most one
side had weight left. Add `--trace` to see every message and crash.

## Plot how the votes cancel

`curve` runs the same trials as `compare`, and takes the same files and options, except `--csv`. It prints
CSV with a line for each experiment and moment. `--max-time` is required, and no trial runs past it, so you
can study a graph that's too large to settle.

    $ tmp/main curve --graph ring --margin 1 --max-time 1000 --log --steps 6
    graph,nodes,margin,time,plus,lean_plus,undecided,lean_minus,minus,plus_weight,minus_weight,weight_error,settled,certified
    ring,36,1,1.0000,10.8800,2.1600,11.0000,2.0800,9.8800,10.8800,9.8800,0.3844,0,0
    ring,36,1,3.1623,8.3600,6.8400,7.8400,5.6000,7.3600,8.3600,7.3600,0.3361,0,0
    ring,36,1,10.0000,5.9600,11.0000,4.9600,9.1200,4.9600,5.9600,4.9600,0.3341,0,0
    ring,36,1,31.6228,3.8000,14.8000,3.5600,11.0400,2.8000,3.8000,2.8000,0.3109,0,0
    ring,36,1,100.0000,2.2800,18.1600,1.8400,12.4400,1.2800,2.2800,1.2800,0.1873,0,0
    ring,36,1,316.2278,1.0400,24.7200,1.6000,8.6000,0.0400,1.0400,0.0400,0.0400,1,0
    ring,36,1,1000.0000,1.0000,34.8800,0.0800,0.0400,0.0000,1.0000,0.0000,0.0000,24,24

| Option | Default | Meaning |
|-|-|-|
| `--steps` | 20 | N gives N + 1 evenly spaced moments, from `--from` to `--max-time`. It's at least 1, and `--steps` times `--trials` is at most 1000000 |
| `--from` | 0, or 1 with `--log` | the first moment. It's less than `--max-time`, and at least 0, or with `--log` at least 1e-100 |
| `--log` | | make each moment the one before times a constant |
| `--each` | | print every trial, in place of the means |

- `time` has four decimals. If a moment is above 0 and they'd show less than 0.0100, it has an exponent, as in
  `3.1623e-3`, so that a log plot can show it.
- `plus` to `minus` count the nodes that `run` shows as `+`, `p`, `.`, `m` and `-`, even those that are down.
- `plus_weight` is the sum of the positive votes, and `minus_weight` that of the negative ones, without its
  sign. They always differ by the margin. A meeting counts once the partner has saved it.
- Those seven are exact means over all the trials, rounded to four decimals, halves up. A certified trial
  stays in every later line, as it stood at its certificate.
- `weight_error` is the standard error of `plus_weight`. It's empty for one trial.
- `settled` and `certified` count the trials that had got so far by that moment.

With `--each`, the lines go by trial and then by time. They have a `seed` after `margin`, whole numbers and
no `weight_error`. So to look at a slow trial in `compare --csv`, give `curve` the same options and find its seed:

    tmp/main curve --graph ring --margin 1 --max-time 1000 --each | grep ,197854906617799,

**Don't mistake the network for a collective effect.** On a large graph, lost and late messages make the trials
vary far more than the square root law says. With `curve --graph ring --margin 0 --max-time 2 --steps 1 --trials 40`,
`weight_error` is 1.6 for 1000 nodes and 54 for 100000, where that law would have it grow tenfold. On the nearly
perfect network it's 1.2 and 16. So study fluctuations on that network, with
`--loss 0 --duplication 0 --crash-rate 0 --delay 1e-6`.

## Files, and votes with decimals

Wherever a command takes a file, `-` means standard input.

**A file that's cut short may be read as a whole one,** because the format has no end mark. If a last line of
`vote b -12` is cut to `vote b -1`, the other side may win, with no warning.

A vote is a whole number, which may be followed by a point and 1 to 18 digits: `7`, `2.6`, `-1.25`, `+3.0`.
Forms such as `.5`, `5.`, `2,5` and `1e3` are refused, and so is a 19th decimal.

Nodes hold whole numbers, so all three commands round each vote to the nearest one, with halves going away
from zero. So 2.5 becomes 3, -0.5 becomes -1, and 0.4 becomes 0, which starts undecided. Rounding goes by
the digits as they're written, and the rounded vote has to fit in 64 bits. Every total, margin and weight
that's printed comes from the rounded votes.

**A file is refused if rounding would change its result.** Votes of 0.4, 0.4, 0.4 and -0.6 add up to +0.6,
but round to a total of -1, so the nodes would certify the wrong side. The same goes for a tie that would
become a win, and a win that would become a tie. The refusal gives the smallest power of ten to multiply all
the votes by, so that the file is accepted with its result as written. Here that's 10, for 4, 4, 4 and -6. If no
power can do that in 64 bits, it says so. `--margin` replaces a file's votes, so with it such a file is accepted.

## The network

All three commands take these options. For a nearly perfect network, use
`--loss 0 --duplication 0 --crash-rate 0 --delay 1e-6`.

| Option | Default | Meaning |
|-|-|-|
| `--loss` | 0.1 | the chance that a message is lost |
| `--duplication` | 0.05 | the chance that a message is sent twice |
| `--delay` | 0.05 | a message's mean travel time |
| `--crash-rate` | 0.01 | crashes per node in a unit of time, while a node is up |
| `--downtime` | 2 | the mean time that a crashed node stays down |
| `--max-time` | none | when to give up on a trial. `curve` requires it |
| `--seed` | 1 | the same seed gives the same output |

## Limits and exit codes

`--nodes` and `--trials` are each at most 1000000. The complete graph has at most 4000 nodes, even when it
comes by default, so for a larger size choose the other graphs with `--graph`. Your own file may be larger.
Near the limits, allow about 1 GB of memory for each core, since trials run side by side.

Nodes go on sending while their messages travel, so a long delay fills the memory with messages. **The number
of nodes, times the smaller of `--delay` and `--max-time`, is at most 2000000.** With no `--max-time`, that's the
nodes times `--delay`. A command is refused if any of its graphs or files is beyond that.

The work grows as nodes × time: a margin of one among 1,000 nodes takes seconds a trial on a grid, and
much longer on a line. Heavy loss is costly too: the time grows as 1 / (1 - loss)⁴, so two-labs.txt settles
at about 400 with `--loss 0.5`, and 200,000 with `--loss 0.9`. `run` prints its rows as they come, and
`compare --csv` and `curve` print each experiment as soon as its trials are done, so stopping them keeps those.
The table only comes at the end, so give a long one `--max-time`.

The exit code is 0 if every trial was certified, 1 if one ran out of time, and 2 for a mistake in the
input. For `curve`, running out of time is no failure, and the code is 0. If the output can't be written, as on
a full disk, the program says so and exits with 101.

## How sure is it?

### The three main rules are proved

These hold of the code that the commands run, for any number of nodes, and any order of meetings, losses, repeats
and crashes. They're stated in [src/network.stet](src/network.stet).

1. The sum of all votes, including those in unfinished exchanges, never changes during a trial.
2. A certified winner always matches the sign of the original total.
3. An exact tie is never certified as a win, nor a win as a tie.

The original total here is that of the whole numbers that a trial starts with. Rounding is covered below.

The proofs assume that a node saves each step all at once before it sends anything, and never loses what it saved.
They also assume that the collector never crashes, and that no message is forged or corrupted. They don't say that
a result is ever reached, or that the program never runs out of memory or panics. Indexes and sums that aren't
proved safe are checked as it runs, and so are the options' ranges.

### What else is proved

**Meetings and certificates** ([network](src/network.stet), [simulation](src/simulation.stet),
[trial](src/trial.stet), [tally](src/tally.stet))
- Each node starts with the vote that its trial was given for it, and only makes offers to its contacts.
- A meeting leaves two whole numbers that add up as before and differ by at most one. It counts once the partner
  has saved it. Nothing else changes a vote, not even a crash.
- A certificate is never taken back. Once a winner is certified, every node holds weight for it or leans toward it,
  and once a tie is, no node holds any weight.
- A trial reports just the verdict that its collector certified. Its running counts and weights always match its
  nodes' votes, and the weight held and the weight in transit add up to the total.

**Rounding and margins** ([reading](src/reading.stet), [rounding](src/rounding.stet),
[experiment](src/experiment.stet))
- Rounding a vote gives the nearest whole number, halves away from zero, and fails only if that doesn't fit in
  64 bits. Opposite votes round to opposites, if both fit.
- No trial begins with votes whose result was changed by rounding, and the check for that refuses no other votes.
- The votes that `--margin` deals add up to the margin, and the contacts stay as they were.

**Output** ([main](src/main.stet), [comparison](src/comparison.stet), [plot](src/plot.stet),
[statistics](src/statistics.stet))
- The trial of `run` has the votes and contacts that were read. When it ends, its last line announces their true
  result, both before and after rounding, or else says that nothing was certified.
- Each verdict in `compare`'s table or CSV is the true result for the margin beside it, or `none`.
- In every line of `curve`, the two weights differ by exactly the margin, even when they're rounded means. At each
  moment, every trial's five counts add up to the number of nodes. Each mean has as many values as there are
  trials, and is exact until it's rounded, halves up.
- Pausing a trial, as `curve` does at each moment, changes nothing in its simulation but the time that's shown,
  and draws no random number.
- `compare --csv` and `curve` print a header, then each experiment's lines, and nothing else. They write out each
  experiment before they build another graph, start another experiment or end.

**Limits and refusals** ([main](src/main.stet), [backlog](src/backlog.stet))
- No standard graph is built with more than 1000000 nodes, nor a complete one with more than 4000. No experiment
  has more than 1000000 trials, nor a curve more than 1000000 steps times trials.
- No run or experiment starts if its nodes, times the smaller of its delay and its time limit, come to more than
  2000000. The check for that refuses nothing else.
- A command that's refused for its files, its margins or its delay has printed nothing on standard output. Nor has
  `compare` or `curve` built a standard graph by then.

### What is only tested

- **Finishing.** The tests reach a result on every standard graph, through every kind of fault, even with a margin
  of one.
- **Reading a file.** That includes turning each vote's digits into a number, and passing it through the rounding
  to its node. What's proved about the result before rounding relies on this. It's also only tested that a refusal
  advises the smallest power of ten that works, and only says that there's none if none does.
- **Setting up experiments.** That covers choosing the graphs and margins, building the standard graphs, and passing
  a file's votes and links to the trials of `compare` and `curve`. The tests also check that a seed repeats its
  run, and that setting up a trial takes the same memory however many links its graph has.
- **The network.** The tests check that each option and its default reach the trials, which keep to their delay
  and their time limit. They measure losses, repeats, delays, crashes and downtimes against their rates, and check
  that each kind of crash does what its name says, and that any message may arrive next.
- **Measurements.** A trial's times and counts, and the timeline's rows, are compared with a plain version that
  looks at every node. The mean settling time on a complete graph, and `weight_error`, are compared with their
  formulas.
- **Curves.** The tests check that `curve` has the trials of `compare`, whatever the moments. They compare its
  counts with those of `run`, and its means with its `--each` lines, to see that each number comes from the right
  trials and moment, and goes in the right column. They also check that a moment is printed to the nearest last
  digit, and never as zero if it's above 0.
- **The rest of the output.** That includes the digits, signs and layout, that no line is missing, and the exit
  codes. The tests check that a stopped comparison or curve leaves its finished experiments in a file or a pipe,
  that a refusal gives the limit that was exceeded, and that a request at a limit is accepted. They also run each
  example above that shows its output.
