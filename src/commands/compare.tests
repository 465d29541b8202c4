// What `compare` prints, as a table and as CSV.
import server/scenarios { CommandResult, run_command, write_file }
import ../comparison
import ../experiment { Experiment, Setup }
import ../main {
  cells_of, csv_header, defaults, each_network_option, no_time, number_in, outcome_on_chain,
  printed_csv, with_tool,
}
import ../options { Selection }
import ../planning

test "the table has a row for each standard graph" with scenarios {
  with_tool(() => {
    command = "compare --nodes 7 --margin -1 --trials 5"
    expect run_command(command) == CommandResult {
      exit_code: 0,
      stdout: """
        graph     nodes  margin  verdict     trials  certified  settled   10%   90%
        complete      7      -1  minus wins     5/5       16.2     12.4   8.5  15.9  ##########
        random        7      -1  minus wins     5/5       21.5     14.9   5.1  25.9  ############
        grid          7      -1  minus wins     5/5       24.8     22.0  19.7  28.2  #################
        star          7      -1  minus wins     5/5       29.7     23.7  22.1  68.1  ##################
        ring          7      -1  minus wins     5/5       21.6     20.0   6.1  27.8  ###############
        line          7      -1  minus wins     5/5       47.8     32.3  13.1  60.6  ########################

        Certified and settled are median times. 10% and 90% are percentiles of the settling
        time, and the bar is its median. A ? means that --max-time came first.

        """,
    }
  })
}

test "the table shows which times --max-time cut off" with scenarios {
  with_tool(() => {
    command =
      "compare --graph line --nodes 3 --nodes 8 --nodes 40 --margin 0 --trials 5 --max-time 30"
    expect run_command(command) == CommandResult {
      exit_code: 1,
      stdout: """
        graph  nodes  margin  verdict       trials  certified  settled   10%  90%
        line       3       0  an exact tie     5/5        4.1      0.7   0.5  1.0  #
        line       8       0  an exact tie     3/5       27.3     19.3  10.5    ?  ########################
        line      40       0  none             0/5          ?        ?     ?    ?

        Certified and settled are median times. 10% and 90% are percentiles of the settling
        time, and the bar is its median. A ? means that --max-time came first.

        """,
    }
  })
}

test "compare sets a file beside standard graphs, the same way each time" with scenarios {
  with_tool(() => {
    command = "compare pair --graph ring --nodes 5 --margin -1 --margin 0 --trials 3"
    first = run_command(command)
    expect first.exit_code == 0
    expect first.stdout.lines()[1..5].map(line => "{line.cut_text("3/3").0.trim()}") == [
      "pair       2      -1  minus wins",
      "pair       2       0  an exact tie",
      "ring       5      -1  minus wins",
      "ring       5       0  an exact tie",
    ]
    expect run_command(command) == first
  })
}

test "the CSV has one header, and then each experiment's trials in order" with scenarios {
  with_tool(() => {
    write_file("pair.txt", "vote a 3\nvote b -4\nlink a b\n")
    command = "compare pair.txt --graph ring --nodes 3 --margin 0 --margin -1 --trials 2 --csv"
    expect run_command(command) == printed_csv(csv_header, [
      "pair.txt,2,0,197854906617799,an exact tie,0.1007,0.1007,2.1447,15,3,3,0",
      "pair.txt,2,0,146489885476662,an exact tie,0.9503,0.9503,2.7307,16,2,3,0",
      "pair.txt,2,-1,197854906617799,minus wins,0.0000,0.1007,2.1447,15,3,3,0",
      "pair.txt,2,-1,146489885476662,minus wins,0.0000,0.9503,2.7307,16,2,3,0",
      "ring,3,0,197854906617799,an exact tie,0.8120,0.8120,7.2501,63,2,11,1",
      "ring,3,0,146489885476662,an exact tie,0.7174,0.7174,3.4784,23,1,4,0",
      "ring,3,-1,197854906617799,minus wins,0.8120,5.9088,8.8682,80,2,12,1",
      "ring,3,-1,146489885476662,minus wins,0.7174,3.7357,4.4765,41,1,4,0",
    ])
  })
}

test "compare exits with 1 if trials are unfinished" with scenarios {
  with_tool(() => {
    expect run_command("compare --graph line --trials 2 --max-time 1").exit_code == 1
  })
}

test "the CSV goes on after an experiment runs out of time, and still exits with 1" with scenarios {
  with_tool(() => {
    command = "compare --graph line --nodes 40 --nodes 2 --margin 1 --trials 2 --max-time 30 --csv"
    expect run_command(command) == printed_csv(
      csv_header,
      [
        "line,40,1,197854906617799,none,,,,2854,132,398,14",
        "line,40,1,146489885476662,none,,,,3066,166,337,6",
        "line,2,1,197854906617799,plus wins,0.0000,0.1007,2.1447,15,3,3,0",
        "line,2,1,146489885476662,plus wins,0.0000,0.9503,2.7307,16,2,3,0",
      ],
      exit_code: 1,
    )
  })
}

test "compare stops each trial at --max-time, and exits with 1 if even one is cut off"
    with scenarios {
  with_tool(() => {
    command = "compare --graph ring --nodes 2 --nodes 6 --margin 2 --trials 9 --csv"
    unlimited = cells_of(command)
    times = unlimited.map(trial => number_in(trial[7]))
    [.., second_slowest, slowest] = times.sorted_by(time => time) else panic("there are 18 trials")

    cut_off = "{command} --max-time {(second_slowest + slowest) / 2.0}"
    expect run_command(cut_off).exit_code == 1
    for at, trial in cells_of(cut_off) {
      expect if times[at] == slowest { trial[4] == "none" } else { trial == unlimited[at] }
    }

    expect run_command("{command} --max-time {slowest + 0.001}").exit_code == 0
  })
}

test "only the complete graph is limited to 4000 nodes" with scenarios {
  shape = each("random", "grid", "star", "ring", "line")
  with_tool(() => {
    command = "compare --graph {shape} --nodes 4001 --margin 1 --trials 1 {no_time} --csv"
    expect run_command(command)
      == printed_csv(csv_header, ["{shape},4001,1,197854906617799,none,,,,0,0,0,0"], exit_code: 1)
  })
}

test "compare gives each option and its default to the network" with scenarios {
  (option, conditions) = each_network_option()
  with_tool(() => {
    cells = cells_of("compare chain --trials 1 --csv {option}")[0]
    outcome = outcome_on_chain(conditions, cells[3].to_int() else panic("a seed is a number"))
    expect cells[8..].join(" ")
      == "{outcome.sent} {outcome.duplicated} {outcome.lost} {outcome.crashes}"
  })
}

test "compare's trials each have their own seed, which --seed changes" with scenarios {
  with_tool(() => {
    seeds = [1, 2].flat_map(seed => {
      cells_of("compare pair --trials 3 --csv --seed {seed}").map(trial => trial[3])
    })

    expect Set.of(seeds).size == 6
  })
}

test "a random graph is drawn from --seed" with scenarios {
  seed = each(1, 2)
  request = Selection { graph: [:random], nodes: [12], margin: [2], trials: 1 }
  setup = Setup { conditions: defaults, time_limit: 1e9, trials: 1, seed }
  series = planning.plan(request, [], setup)[0]
  group = series.build_group(seed)
  expect group != series.build_group(seed + 1)
  with_tool(() => {
    listing =
      run_command("compare --graph random --nodes 12 --margin 2 --trials 1 --csv --seed {seed}")
    results = Experiment("random", group, 2).run(setup, [])
    expect listing.stdout == "{csv_header}\n{comparison.as_csv(results)}\n"
  })
}
