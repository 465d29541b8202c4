// How all three commands take votes that have decimals.
import server/scenarios { CommandResult, run_command, write_file }
import ../main { cells_of, csv_header, each_header, no_time, printed_csv, with_tool }
import ../samples { file_of }

test "run rounds votes that have decimals" with scenarios {
  with_tool(() => {
    answer = run_command("run -", input: file_of(["2.6", "-1.25", "0.4", "+3.0", "-2"]))
    expect answer == CommandResult {
      exit_code: 0,
      stdout: """
        5 nodes, 4 links, total +3
        + and - hold weight, p and m only lean plus or minus, . is undecided

             time  +  p  .  m  -        held  in transit  nodes
              0.0  2  0  1  0  2          +3           0  +-.+-
              1.0  2  0  0  1  2          +3           0  +m-+-
              2.0  4  0  0  0  1          +3           0  ++++-
              3.7  3  2  0  0  0          +3           0  ++pp+

        messages:  92 sent, 6 duplicated, 3 lost
        crashes:   0
        canceled:  at 2.3
        settled:   at 3.3
        certified: plus wins, at 3.7, by count 5

        """,
    }
  })
}

test "curve's weights are those of the rounded votes, with halves away from zero" with scenarios {
  with_tool(() => {
    input = file_of(["2.5", "-0.5", "0.5", "-6.5", "-0.49"])
    command = "curve - --max-time 4 --steps 2 --trials 1 --each"
    expect run_command(command, input: input) == printed_csv(each_header, [
      "-,5,-4,197854906617799,0.0000,2,0,1,0,2,4,8,0,0",
      "-,5,-4,197854906617799,2.0000,2,0,1,0,2,3,7,0,0",
      "-,5,-4,197854906617799,4.0000,2,0,1,0,2,3,7,0,0",
    ])
  })
}

test "rounding goes by the digits, however large the vote" with scenarios {
  with_tool(() => {
    input = file_of(["9223372036854775807.4", "-9007199254740992.5", "0.499999999999999999"])
    command = "curve - --max-time 1 --steps 1 --trials 1 --each"
    expect run_command(command, input: input) == printed_csv(each_header, [
      "-,3,9214364837600034814,197854906617799,0.0000,1,0,1,0,1,9223372036854775807,9007199254740993,0,0",
      "-,3,9214364837600034814,197854906617799,1.0000,2,0,0,0,1,9218868437227405311,4503599627370497,0,0",
    ])
  })
}

test "votes that tie both as written and once rounded are a tie" with scenarios {
  with_tool(() => {
    write_file("readings.txt", file_of(["1.5", "-0.25", "0.25", "-1.50"]))
    expect run_command("compare readings.txt --csv --trials 2") == printed_csv(csv_header, [
      "readings.txt,4,0,197854906617799,an exact tie,13.5223,13.5223,15.7949,147,6,17,0",
      "readings.txt,4,0,146489885476662,an exact tie,29.5038,29.5038,31.1462,359,17,39,0",
    ])
  })
}

test "--margin replaces votes that have decimals, whatever rounding does to their total"
    with scenarios {
  with_tool(() => {
    write_file(
      "readings.txt",
      each(file_of(["7.75", "0.9", "-1.1"]), file_of(["0.4", "0.4", "-0.6"])),
    )
    expect run_command("compare readings.txt --margin -1 --csv --trials 2")
      == printed_csv(csv_header, [
        "readings.txt,3,-1,197854906617799,minus wins,0.8120,4.5551,8.8682,80,2,12,1",
        "readings.txt,3,-1,146489885476662,minus wins,0.7174,3.7357,4.4765,41,1,4,0",
      ])
    expect cells_of("curve readings.txt --margin -1 {no_time}").all(line => line[2] == "-1")
  })
}
