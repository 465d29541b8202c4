// What `curve` prints, and that its trials are those of `compare` and `run`.
import server/scenarios { run_command, write_file }
import ../main {
  cells_of, each_header, each_network_option, no_time, number_in, printed_csv, two_labs, with_tool,
}

const means_header = "graph,nodes,margin,time,plus,lean_plus,undecided,lean_minus,minus,plus_weight,minus_weight,weight_error,settled,certified"

test "curve prints the means at evenly spaced moments" with scenarios {
  with_tool(() => {
    write_file("labs.txt", two_labs)
    command = "curve labs.txt --trials 3 --max-time 32 --steps 4"
    expect run_command(command) == printed_csv(means_header, [
      "labs.txt,6,1,0.0000,2.0000,0.0000,0.0000,0.0000,4.0000,13.0000,12.0000,0.0000,0,0",
      "labs.txt,6,1,8.0000,3.0000,0.0000,0.6667,0.0000,2.3333,7.6667,6.6667,0.8819,0,0",
      "labs.txt,6,1,16.0000,2.6667,0.0000,0.0000,1.3333,2.0000,3.3333,2.3333,0.3333,0,0",
      "labs.txt,6,1,24.0000,1.0000,2.6667,0.3333,2.0000,0.0000,1.0000,0.0000,0.0000,1,0",
      "labs.txt,6,1,32.0000,1.0000,3.0000,0.0000,2.0000,0.0000,1.0000,0.0000,0.0000,1,1",
    ])
  })
}

test "curve --each prints every trial, and keeps a certified one as it stood" with scenarios {
  with_tool(() => {
    write_file("row.txt", "vote a -1\nvote b 5\nvote c 0\nvote d 0\nlink a b\nlink b c\nlink c d\n")
    command = "curve row.txt --trials 2 --from 2 --max-time 32 --steps 3 --each"
    expect run_command(command) == printed_csv(each_header, [
      "row.txt,4,4,197854906617799,2.0000,3,1,0,0,0,4,0,1,0",
      "row.txt,4,4,197854906617799,12.0000,3,1,0,0,0,4,0,1,1",
      "row.txt,4,4,197854906617799,22.0000,3,1,0,0,0,4,0,1,1",
      "row.txt,4,4,197854906617799,32.0000,3,1,0,0,0,4,0,1,1",
      "row.txt,4,4,146489885476662,2.0000,2,0,2,0,0,4,0,0,0",
      "row.txt,4,4,146489885476662,12.0000,3,1,0,0,0,4,0,1,0",
      "row.txt,4,4,146489885476662,22.0000,3,1,0,0,0,4,0,1,1",
      "row.txt,4,4,146489885476662,32.0000,3,1,0,0,0,4,0,1,1",
    ])
  })
}

test "curve quotes a file's name, and sets the file beside a standard graph" with scenarios {
  with_tool(() => {
    write_file("lab,2.txt", "vote a 3\nvote b -4\nlink a b\n")
    command = "curve lab,2.txt --graph star --nodes 3 --trials 2 --max-time 4 --steps 1"
    expect run_command(command) == printed_csv(means_header, [
      `"lab,2.txt",2,-1,0.0000,1.0000,0.0000,0.0000,0.0000,1.0000,3.0000,4.0000,0.0000,0,0`,
      `"lab,2.txt",2,-1,4.0000,0.0000,0.0000,0.0000,1.0000,1.0000,0.0000,1.0000,0.0000,2,2`,
      "star,3,0,0.0000,1.0000,0.0000,1.0000,0.0000,1.0000,1.0000,1.0000,0.0000,0,0",
      "star,3,0,4.0000,0.0000,0.0000,2.5000,0.5000,0.0000,0.0000,0.0000,0.0000,2,2",
      "star,3,1,0.0000,2.0000,0.0000,0.0000,0.0000,1.0000,2.0000,1.0000,0.0000,0,0",
      "star,3,1,4.0000,1.0000,0.5000,1.5000,0.0000,0.0000,1.0000,0.0000,0.0000,0,0",
      "star,3,2,0.0000,2.0000,0.0000,1.0000,0.0000,0.0000,2.0000,0.0000,0.0000,0,0",
      "star,3,2,4.0000,2.0000,1.0000,0.0000,0.0000,0.0000,2.0000,0.0000,0.0000,2,1",
    ])
  })
}

test "curve takes 20 steps by default, and one trial has no weight_error" with scenarios {
  with_tool(() => {
    write_file("tie.txt", "vote a 2\nvote b 0\nvote c -2\nlink a b\nlink b c\n")
    command = "curve tie.txt --trials 1 --max-time 10"
    expect run_command(command) == printed_csv(means_header, [
      "tie.txt,3,0,0.0000,1.0000,0.0000,1.0000,0.0000,1.0000,2.0000,2.0000,,0,0",
      "tie.txt,3,0,0.5000,1.0000,0.0000,0.0000,0.0000,2.0000,2.0000,2.0000,,0,0",
      "tie.txt,3,0,1.0000,1.0000,1.0000,0.0000,0.0000,1.0000,1.0000,1.0000,,0,0",
      "tie.txt,3,0,1.5000,1.0000,1.0000,0.0000,0.0000,1.0000,1.0000,1.0000,,0,0",
      "tie.txt,3,0,2.0000,1.0000,1.0000,0.0000,0.0000,1.0000,1.0000,1.0000,,0,0",
      "tie.txt,3,0,2.5000,1.0000,1.0000,0.0000,0.0000,1.0000,1.0000,1.0000,,0,0",
      "tie.txt,3,0,3.0000,1.0000,1.0000,0.0000,0.0000,1.0000,1.0000,1.0000,,0,0",
      "tie.txt,3,0,3.5000,1.0000,1.0000,0.0000,0.0000,1.0000,1.0000,1.0000,,0,0",
      "tie.txt,3,0,4.0000,1.0000,1.0000,0.0000,0.0000,1.0000,1.0000,1.0000,,0,0",
      "tie.txt,3,0,4.5000,1.0000,0.0000,0.0000,1.0000,1.0000,1.0000,1.0000,,0,0",
      "tie.txt,3,0,5.0000,0.0000,0.0000,2.0000,1.0000,0.0000,0.0000,0.0000,,1,0",
      "tie.txt,3,0,5.5000,0.0000,0.0000,2.0000,1.0000,0.0000,0.0000,0.0000,,1,0",
      "tie.txt,3,0,6.0000,0.0000,0.0000,2.0000,1.0000,0.0000,0.0000,0.0000,,1,0",
      "tie.txt,3,0,6.5000,0.0000,0.0000,2.0000,1.0000,0.0000,0.0000,0.0000,,1,0",
      "tie.txt,3,0,7.0000,0.0000,0.0000,2.0000,1.0000,0.0000,0.0000,0.0000,,1,0",
      "tie.txt,3,0,7.5000,0.0000,0.0000,2.0000,1.0000,0.0000,0.0000,0.0000,,1,0",
      "tie.txt,3,0,8.0000,0.0000,0.0000,2.0000,1.0000,0.0000,0.0000,0.0000,,1,0",
      "tie.txt,3,0,8.5000,0.0000,0.0000,2.0000,1.0000,0.0000,0.0000,0.0000,,1,0",
      "tie.txt,3,0,9.0000,0.0000,0.0000,2.0000,1.0000,0.0000,0.0000,0.0000,,1,1",
      "tie.txt,3,0,9.5000,0.0000,0.0000,2.0000,1.0000,0.0000,0.0000,0.0000,,1,1",
      "tie.txt,3,0,10.0000,0.0000,0.0000,2.0000,1.0000,0.0000,0.0000,0.0000,,1,1",
    ])
  })
}

test "curve is exact for the largest votes" with scenarios {
  with_tool(() => {
    write_file(
      "big.txt",
      "vote a 9223372036854775807\nvote b 9223372036854775807\nvote c -9223372036854775808\nlink a b\nlink b c\n",
    )
    command = "curve big.txt --trials 3 --max-time 1000 --steps 1"
    expect run_command(command) == printed_csv(means_header, [
      "big.txt,3,9223372036854775806,0.0000,2.0000,0.0000,0.0000,0.0000,1.0000,18446744073709551614.0000,9223372036854775808.0000,0.0000,0,0",
      "big.txt,3,9223372036854775806,1000.0000,3.0000,0.0000,0.0000,0.0000,0.0000,9223372036854775806.0000,0.0000,0.0000,3,3",
    ])
  })
}

test "curve --log spaces the moments by a ratio, for each experiment in turn" with scenarios {
  with_tool(() => {
    command = "curve --graph ring --nodes 7 --margin 1 --margin -2 --trials 3 --max-time 100 --steps 4 --log --crash-rate 0 --loss 0.2"
    expect run_command(command) == printed_csv(means_header, [
      "ring,7,1,1.0000,3.0000,0.3333,1.6667,0.0000,2.0000,3.0000,2.0000,0.5774,0,0",
      "ring,7,1,3.1623,2.3333,0.3333,2.6667,0.3333,1.3333,2.3333,1.3333,0.3333,0,0",
      "ring,7,1,10.0000,1.3333,2.6667,2.3333,0.3333,0.3333,1.3333,0.3333,0.3333,0,0",
      "ring,7,1,31.6228,1.0000,3.6667,1.3333,1.0000,0.0000,1.0000,0.0000,0.0000,0,0",
      "ring,7,1,100.0000,1.0000,6.0000,0.0000,0.0000,0.0000,1.0000,0.0000,0.0000,3,3",
      "ring,7,-2,1.0000,1.0000,0.3333,2.3333,0.3333,3.0000,1.0000,3.0000,0.0000,0,0",
      "ring,7,-2,3.1623,0.6667,0.3333,2.6667,0.6667,2.6667,0.6667,2.6667,0.3333,0,0",
      "ring,7,-2,10.0000,0.0000,0.3333,1.3333,3.3333,2.0000,0.0000,2.0000,0.0000,0,0",
      "ring,7,-2,31.6228,0.0000,0.0000,0.0000,5.0000,2.0000,0.0000,2.0000,0.0000,3,3",
      "ring,7,-2,100.0000,0.0000,0.0000,0.0000,5.0000,2.0000,0.0000,2.0000,0.0000,3,3",
    ])
  })
}

test "curve's early moments have an exponent" with scenarios {
  with_tool(() => {
    command =
      "curve --graph ring --nodes 6 --margin 1 --trials 3 --log --from 1e-6 --max-time 1 --steps 12"
    expect run_command(command) == printed_csv(means_header, [
      "ring,6,1,1.0000e-6,3.0000,0.0000,1.0000,0.0000,2.0000,3.0000,2.0000,0.0000,0,0",
      "ring,6,1,3.1623e-6,3.0000,0.0000,1.0000,0.0000,2.0000,3.0000,2.0000,0.0000,0,0",
      "ring,6,1,1.0000e-5,3.0000,0.0000,1.0000,0.0000,2.0000,3.0000,2.0000,0.0000,0,0",
      "ring,6,1,3.1623e-5,3.0000,0.0000,1.0000,0.0000,2.0000,3.0000,2.0000,0.0000,0,0",
      "ring,6,1,1.0000e-4,3.0000,0.0000,1.0000,0.0000,2.0000,3.0000,2.0000,0.0000,0,0",
      "ring,6,1,3.1623e-4,3.0000,0.0000,1.0000,0.0000,2.0000,3.0000,2.0000,0.0000,0,0",
      "ring,6,1,1.0000e-3,3.0000,0.0000,1.0000,0.0000,2.0000,3.0000,2.0000,0.0000,0,0",
      "ring,6,1,3.1623e-3,3.0000,0.0000,1.0000,0.0000,2.0000,3.0000,2.0000,0.0000,0,0",
      "ring,6,1,0.0100,3.0000,0.0000,1.0000,0.0000,2.0000,3.0000,2.0000,0.0000,0,0",
      "ring,6,1,0.0316,3.0000,0.0000,1.0000,0.0000,2.0000,3.0000,2.0000,0.0000,0,0",
      "ring,6,1,0.1000,3.0000,0.3333,0.6667,0.0000,2.0000,3.0000,2.0000,0.0000,0,0",
      "ring,6,1,0.3162,3.0000,0.3333,0.6667,0.0000,2.0000,3.0000,2.0000,0.0000,0,0",
      "ring,6,1,1.0000,2.6667,1.0000,0.3333,0.3333,1.6667,2.6667,1.6667,0.3333,0,0",
    ])
  })
}

test "--from may be at its limits" with scenarios {
  (request, first) =
    each(("--from 0", "0.0000"), ("--from -0", "0.0000"), ("--from 1e-100 --log", "1.0000e-100"))
  with_tool(() => {
    expect run_command("curve pair --trials 1 --steps 1 {no_time} {request}")
      == printed_csv(means_header, [
        "pair,2,5,{first},1.0000,0.0000,0.0000,0.0000,1.0000,7.0000,2.0000,,0,0",
        "pair,2,5,1.0000e-9,1.0000,0.0000,0.0000,0.0000,1.0000,7.0000,2.0000,,0,0",
      ])
  })
}

// Eight trials have means that four decimals, and floats, hold exactly.
test "through heavy faults, the means are those of the single trials, and keep the margin"
    with scenarios {
  with_tool(() => {
    command = "curve --nodes 7 --margin -3 --margin 0 --trials 8 --max-time 200 --steps 9 --log"
      + " --loss 0.3 --duplication 0.5 --crash-rate 0.3 --delay 0.5"
    singles = cells_of("{command} --each")
    means = cells_of(command)
    expect means.size == 6 * 2 * 10 and singles.size == 8 * means.size
    for line in means {
      trials = singles.filter(single => single[..3] == line[..3] and single[4] == line[3])
      totals = List.filled_by(9, column => trials.sum(trial => number_in(trial[5 + column])))
      values = line[4..].map(cell => number_in(cell))
      expect values[..7] == totals[..7].map(total => total / 8.0) and values[8..] == totals[7..]
      expect values[..5].sum() == 7.0 and values[5] - values[6] == number_in(line[2])
    }
  })
}

test "curve has compare's default experiments and trials" with scenarios {
  with_tool(() => {
    lines = cells_of("curve {no_time} --steps 1 --each")
    expect lines.chunks(2).map(trial => trial[0][..4].join(","))
      == cells_of("compare {no_time} --csv").map(trial => trial[..4].join(","))
  })
}

test "curve runs compare's trials in compare's order, whatever the moments" with scenarios {
  (option, _) = each_network_option()
  spacing = each("", "--log --from 0.3")
  with_tool(() => {
    request = "chain --graph random --nodes 5 --trials 2 --max-time 40 --seed 7 {option}"
    trials = cells_of("compare {request} --csv")
    lines = cells_of("curve {request} --each --steps 40 {spacing}")
    expect lines.size == 41 * trials.size
    for at, line in lines {
      trial = trials[at / 41]
      expect line[..4] == trial[..4]
      for (flag, time) in [(line[12], trial[6]), (line[13], trial[7])] {
        expect flag == if time != "" and number_in(time) <= number_in(line[4]) { "1" } else { "0" }
      }
    }
  })
}

test "curve counts the nodes that the timeline of run shows" with scenarios {
  (option, _) = each_network_option()
  with_tool(() => {
    lines = cells_of("curve chain --trials 1 --each --max-time 64 --steps 64 {option}")
    timeline = run_command("run chain --seed {lines[0][3]} --max-time 64 {option}").stdout.lines()
    for at, time in [0, 1, 2, 4, 8, 16, 32, 64] {
      expect timeline[4 + at].words().list()[1..6].join(" ") == lines[time][5..10].join(" ")
    }
  })
}
