// Every kind of command that's refused: for its files, their rounding, its options and its delay.
import sim
import server/scenarios { CommandResult, run_command, write_file }
import ../main { no_time, with_tool }
import ../samples { file_of }

// Expects the command to exit with 2 and print nothing but a message, and returns what that says.
fn refusal_of(command: Str, input: Str = "") -> Text {
  answer = run_command(command, input: input)
  reason = answer.stderr.trim_prefix("majority: ").trim_suffix("\n")
  expect answer == CommandResult { exit_code: 2, stderr: "majority: {reason}\n" }
  reason
}

test "mistakes in the input and the options are explained" with scenarios {
  with_tool(() => {
    write_file("binary", [u8(255)])
    expect refusal_of("run binary") == "binary: it isn't UTF-8 text"
    expect refusal_of("run missing") == "missing: no such file or folder"
    expect refusal_of("run -", input: "link a b") == "standard input: line 1: a has no vote"
    expect refusal_of("run pair --loss 1")
      == "--loss: has to be at least 0 and less than 1 (see --help)"
    expect refusal_of("run pair --delay 0")
      == "--delay: has to be positive, from 1e-100 to 1e100 (see --help)"
  })
}

test "a graph that isn't connected is refused" with scenarios {
  with_tool(() => {
    input = "vote a 1\nvote b 1\nvote c -1\nvote d -2\nlink a b\nlink c d\n"
    expect refusal_of("run -", input: input) == "standard input: no chain of links joins a to c"
  })
}

test "a mistake in a later file is refused with that file's name and line" with scenarios {
  with_tool(() => {
    write_file("pair.txt", "vote a 3\nvote b -4\nlink a b\n")
    write_file("twice.txt", "vote a 1\n\nvote b 2\nvote a 1\nlink a b\n")
    expect refusal_of("compare pair.txt twice.txt --csv")
      == "twice.txt: line 4: a already has a vote"
  })
}

test "a malformed or oversized vote is refused with its line" with scenarios {
  command = each("run -", "compare - --csv", "curve - --max-time 5", "compare - --margin 1")
  (input, line) = each(
    (file_of(["1.5", "9223372036854775807.5"]), 2),
    (file_of(["4.2", "-1", ".5"]), 3),
    (file_of(["3.5", "1.0000000000000000001"]), 2),
  )
  with_tool(() => {
    reason = refusal_of(command, input: input)
    expect reason.starts_with("standard input: line {line}: a vote has to ")
  })
}

test "a file is refused, before anything is printed, if rounding would change its result"
    with scenarios {
  command = each("run", "compare", "compare --csv pair", "curve --max-time 5 pair")
  (votes, written, rounded) = each(
    ("0.4 0.4 0.4 -0.6", "more than 0", -1),
    ("-0.4 -0.4 -0.4 0.6", "less than 0", 1),
    ("0.4 0.3", "more than 0", 0),
    ("1.2 -1.3", "less than 0", 0),
    ("0.5 0.5 -1", "exactly 0", 1),
    ("-0.5 -0.5 1", "exactly 0", -1),
  )
  with_tool(() => {
    write_file("close", file_of(votes.words().map(vote => "{vote}")))
    expect refusal_of("{command} close")
      == "close: rounding would change the result. The votes add up to {written} as written, but to"
        + " {rounded} once rounded. Multiply them all by 10 to keep the result"
  })
}

test "the refusal ends with the smallest power of ten that keeps the result" with scenarios {
  command = each("run -", "compare - --csv", "curve - --max-time 1")
  (votes, advice) = each(
    ("100.4 -100.1 0.12345678901234568", "Multiply them all by 10 to keep the result"),
    ("0.004 0.004 0.004 -0.006000000000000001", "Multiply them all by 1000 to keep the result"),
    ("92233720368547759 -92233720368547759 0.04", "No power of ten can keep the result in 64 bits"),
  )
  with_tool(() => {
    reason = refusal_of(command, input: file_of(votes.words().map(vote => "{vote}")))
    expect reason.ends_with(". {advice}")
  })
}

test "an impossible margin or number of trials is refused" with scenarios {
  with_tool(() => {
    expect refusal_of("compare pair --margin 3") == "pair: 2 nodes can't have a margin of 3"
    expect refusal_of("compare pair --margin 1.0").contains("--margin")
    expect refusal_of("compare --trials 0").contains("--trials")
  })
}

test "a mistake in a later experiment is refused before any CSV is printed" with scenarios {
  with_tool(() => {
    expect refusal_of("compare --graph ring --nodes 4 --nodes 2 --margin 3 --csv")
      == "ring: 2 nodes can't have a margin of 3"
    expect refusal_of("compare chain pair --margin -3 --csv")
      == "pair: 2 nodes can't have a margin of -3"
    expect refusal_of("compare pair missing --csv") == "missing: no such file or folder"
  })
}

test "an impossible margin is refused without first building a large graph" with scenarios {
  with_tool(() => {
    bytes = sim.bytes_allocated(() => {
      expect refusal_of("compare --graph ring --nodes 1000000 --nodes 2 --margin 3")
        == "ring: 2 nodes can't have a margin of 3"
    })

    expect bytes < 10_000_000
  })
}

test "a size beyond a limit is refused, with a message that gives the limit" with scenarios {
  (request, words) = each(
    ("--nodes 4001 --margin 1 --trials 1", "complete 4000"),
    ("--nodes 100000", "complete 4000"),
    ("pair --nodes 4001 --margin 1 --trials 1", "complete 4000"),
    ("--graph ring --graph complete --nodes 4 --nodes 4001 --margin 1 --trials 1", "complete 4000"),
    ("--graph ring --nodes 1000001 --margin 1 --trials 1", "--nodes 1000000"),
    ("--graph ring --nodes 3 --margin 1 --trials 1000001", "--trials 1000000"),
    ("--graph ring --nodes 99999999999999999999", "--nodes 1000000"),
    ("--trials 99999999999999999999", "--trials 1000000"),
  )
  with_tool(() => {
    reason = refusal_of("compare {request} {no_time} {each("", "--csv")}")
    expect words.words().all(word => reason.words().has(word))
  })
}

test "a size that's too large is refused before any file is read" with scenarios {
  with_tool(() => {
    expect refusal_of("compare missing --nodes 4001").contains("at most 4000 nodes")
  })
}

const punctuation = ascii_set(`,.:"`)

test "a mistake in a curve's moments is refused before any file is read, with its limit"
    with scenarios {
  (request, words) = each(
    ("", "--max-time 1e-100 1e100"),
    ("--max-time 0", "--max-time 1e-100 1e100"),
    ("--max-time 1 --log", "--from --max-time"),
    ("--max-time 5 --from 5", "--from --max-time"),
    ("--max-time 5 --from 1e300 --log", "--from --max-time"),
    ("--max-time 5 --from -1e-300", "--from negative 0"),
    ("--max-time 5 --from 0 --log", "--from 1e-100"),
    ("--max-time 5 --from -1 --log", "--from 1e-100"),
    ("--max-time 5 --from 9e-101 --log", "--from 1e-100"),
    ("--max-time 5 --from nan", "--from number"),
    ("--max-time 5 --steps 0", "--steps 1 1000000"),
    ("--max-time 5 --steps 1000001 --trials 1", "--steps 1000000"),
    ("--max-time 5 --steps 99999999999999999999", "--steps 1000000"),
    ("--max-time 10 --trials 1001 --steps 1000", "--steps --trials 1000000"),
    ("--max-time 5 --steps 40001", "--steps --trials 1000000"),
    ("--max-time 5 --trials 50001", "--steps --trials 1000000"),
    ("--max-time 5 --csv", "--csv"),
  )
  with_tool(() => {
    reason = refusal_of("curve {each("--graph ring --nodes 4", "missing")} {request}")
    said = reason.words().map(word => word.trim_chars(punctuation))
    expect words.words().all(word => said.has(word))
  })
}

test "curve refuses what compare refuses, in the same words" with scenarios {
  request = each(
    "--nodes 4001",
    "--graph ring --nodes 1000001",
    "--graph ring --nodes 99999999999999999999",
    "--trials 0",
    "--trials 1000001",
    "--graph ring --nodes 4 --nodes 2 --margin 3",
    "chain pair --margin -3",
    "pair missing",
    "pair --loss 1",
  )
  with_tool(() => {
    expect refusal_of("curve {request} {no_time}") == refusal_of("compare {request} {no_time}")
  })
}

fn expect_delay_refused(command: Str, input: Str) {
  reason = refusal_of(command, input)
  expect "--delay --max-time 2000000".words().all(word => reason.words().has(word))
}

test "a delay that would pile up too many messages is refused" with scenarios {
  command = each(
    "run - --delay 500001",
    "compare --graph ring --nodes 4 --nodes 1000 --margin 1 --trials 1 --delay 1e9 --max-time 2001 --csv",
    "run - --delay 1e9",
    "run - --delay 500001 --max-time 1e100",
    "curve --graph ring --nodes 100000 --delay 1000 --max-time 1000",
    "curve - --graph ring --nodes 2 --delay 1e9 --max-time 500001",
    "compare pair - --margin 1 --delay 500001 --csv",
    "compare --delay 55556",
  )
  with_tool(() => {
    expect_delay_refused(command, file_of(["2", "-1", "1", "-1"]))
  })
}

test "a refusal for the delay names the file and its size" with scenarios {
  with_tool(() => {
    write_file("close.txt", "vote a 0.4\nvote b 0.3\nlink a b\n")
    expect refusal_of("curve close.txt --delay 1e9 --max-time 1e9")
      == "close.txt: too many messages would pile up. The number of nodes, here 2, times the smaller"
        + " of --delay and --max-time can be at most 2000000"
  })
}

test "a file's delay is refused before its rounding" with scenarios {
  command = each("run", "compare", "curve")
  with_tool(() => {
    expect_delay_refused("{command} - --delay 1e9 --max-time 1e9", file_of(["0.4", "0.3"]))
  })
}

test "a delay has no limit if the trials stop early" with scenarios {
  with_tool(() => {
    expect run_command("run pair --delay 1e100 --max-time 9").exit_code == 1
    expect run_command("compare pair --delay 1e100 --max-time 9").exit_code == 1
    expect run_command("curve pair --delay 1e100 --max-time 9").exit_code == 0
  })
}
