# Reviews

## 2027-01-08, of b33db83 (after votes with decimals)
**No bug found.**

### What was tried
- 1,200 random files, with up to 18 decimals, votes up to 64 bits, exact and near ties, and heavy faults,
  against exact fractions in Python. The 294 refusals were the right ones. In the other 906, the verdicts,
  means and `weight_error` were exact, `curve` agreed with `compare`, and `run` replayed the first trial.
- Some 50 odd numbers (`-0.5`, `1.2_5`, `1.+5`, other scripts' digits, both ends of 64 bits), odd names, a
  byte order mark, UTF-16, and each option at or past its edge.
- Odd file names, a link, a folder, standard input twice, a file cut short, and `run` piped into itself.
- A full disk, stopping `compare --csv` and `curve` with INT, TERM and KILL, and one core against four.
- The limits: a million nodes (files and standard graphs, up to time 1 or 2), steps or trials, and a
  complete graph of 4000. `compare --nodes 2 --trials 1000000` took 26 s, the others under 5 s, and none
  took 2 GB.

### For the owner to decide
Each of these follows from a rule or a gap that README.md or NOTES.md names. The first matters most.

1. **Close readings are often refused.** The ticket asks for decimal votes to be accepted, but a file is
   refused if rounding would change its result (the open question in NOTES.md). In 4,000 draws of 36 readings
   with two decimals, mean 0 and standard deviation 1, that rule applied to 13%. With mean 0.2 it was 6%.
2. **The refusal's advice can lead to a second refusal.** For votes of `100.4`, `-100.1` and
   `0.12345678901234568` it says to multiply by a power of ten "to make them whole". That takes 10¹⁷, and
   then the first vote doesn't fit in 64 bits. Multiplying by 10 works, but nothing suggests it.
3. **A file that's cut short can give the other winner, with no warning.** `link a b`, `vote a 5`,
   `vote b -12`, cut after the `-1`, is certified "plus wins". The format has no end mark, and a last line
   needs no line ending. Files that end with their links will more often be refused.
4. **On the default network, a large graph's trials vary more than its size suggests.** With
   `curve --graph ring --margin 0 --max-time 2 --steps 1 --trials 40`, `weight_error` is 1.6 for 1,000 nodes
   and 54 for 100,000. On the README's nearly perfect network it's 1.2 and 16, close to the square root law.
   NOTES.md says that counting slows the meetings, but a student may take this for a collective effect.
5. **Early moments print as 0.** `curve --log --from 1e-6 --max-time 1 --steps 6` gives two lines the time
   `0.0000`, which a log plot can't show.
6. **Extreme faults run on with no warning.** `run examples/two-labs.txt` with `--loss 0.99`, or with
   `--downtime 1e6`, hadn't finished after 40 s. `--max-time` has no default.

Harmless, though not quite as documented: a file name that isn't UTF-8 has its bad bytes replaced in the
CSV, and a full disk gives a message and exit code 101, which README.md doesn't list.

## 2027-01-08, of b8ae54d (a second look, where the first didn't)
**One bug, of speed. No wrong answer, lost data or panic.**

### Bug: many short trials on a large complete graph take minutes
- **Input:** `curve --graph complete --nodes 4000 --margin 0 --max-time 1 --trials 20000`, for a smooth curve of
  the first cancellations. It's within every limit.
- **Right:** some 15 to 20 s on four cores. README.md says that the work grows as nodes × time, and with
  `--graph random`, which has as many nodes waking as often, it takes 13 s.
- **What it did:** it took 170 s. With 1,000, 2,000 and 4,000 nodes it takes 9, 48 and 170 s, which is about the
  square of the size, where `random` takes 3, 7 and 13 s. Even with `--max-time 1e-9`, when next to nothing
  happens, 1,000 trials take 9 s. The default of 25 trials takes under a second, so few users will meet it.

### What was tried
- 500 random files of whole numbers, with negative seeds, delays from 1e-100 to 10, and up to 99% repeats:
  - All three commands, with and without `--trace`, `--csv` and `--each`, printed just what 57d8c7b does, which
    is from before decimals, and had its exit codes.
  - In their traces, 2.8 million events in all, nothing arrived unsent, no node that was down sent or received,
    only contacts met, a repeated offer or answer never changed, and the summary's counts were right.
  - The table's medians, percentiles and `?` agreed with the CSV.
- An ideal model in Python, with no messages, against the nearly perfect network: 4,000 trials each on five graphs
  of 16 nodes, at three margins. Mean settling times and weights all agreed within two standard errors.
- Longer runs at the limits. A million nodes to time 20 took about 0.6 GB a core, and a complete graph of 4000 to
  time 14,000 took 1.2 GB. Files of a million nodes with their links reversed, first or all on one hub, or with
  CR endings, and a file of two million repeated links, were each read in under a second.
- A file replaced during a comparison, given twice, or joined to itself; a closed standard input; options that are
  repeated, misplaced or in forms such as `4,5`, `1e2`, `10%`, `-0` and `nan`; and README.md's times under heavy loss.

### For the owner to decide
These are in addition to the six above.

1. **A huge `--delay` uses up the machine's memory, with no warning.** `run examples/two-labs.txt --delay 1e9`
   grows by about 1 GB a second. With `1e100`, which is allowed, it had all 24 GB and was killed after 26 s.
   With `1e4` it finishes in 18 s and 15 MB. README.md names running out of memory as a gap, but not this way to it.
2. **More on point 4 above.** For the ring of 100,000, `weight_error` is 16 with no faults, 14 with only the default
   crashes, 30 with only the default delay, and 38 with only the default loss. So `--loss 0` alone won't cure it.

Harmless: a file named `ring` has the same label as the standard ring, so their rows can't be told apart by name.
A no-break space is part of a name, so one after a link's last name gives the puzzling "c  has no vote".
