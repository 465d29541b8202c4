// The help and README.md say what the commands do.
import server/scenarios { run_command }
import ../main { cells_of, two_labs, with_tool }

const readme: [u8] = embed "../../README.md"

test "the help gives the limits" with scenarios {
  (option, limit) = each(
    ("--nodes", "1 to 1000000)"),
    ("--nodes", "at most 4000 for complete"),
    ("--trials", "1 to 1000000)"),
    ("--delay", "--max-time, at most 2000000)"),
  )
  with_tool(() => {
    help = run_command("compare --help").stdout
    expect help.lines().any(line => line.trim().starts_with(option) and line.contains(limit))
  })
}

test "the help has an example of curve, which works" with scenarios {
  with_tool(() => {
    help = run_command(each("--help", "curve --help")).stdout
    example = help.cut_text("for example: majority ").1 else panic("there's an example")
    expect example.starts_with("curve ") and cells_of(example.lines()[0]).size == 21
  })
}

test "the help and the README say that the crash rate applies while a node is up" with scenarios {
  with_tool(() => {
    help = run_command(each("--help", "run --help", "compare --help")).stdout
    for text in [help.bytes, readme] {
      line = text.split('\n')
        .first_where(line => line.contains("--crash-rate") and line.contains("0.01"))
      expect line is some(found) and found.contains("while a node is up")
    }
  })
}

test "the README warns that the network adds to weight_error, and names the one to use" {
  text = readme.utf8() else panic("the README is text")
  warning = text.split_text("\n\n").first_where(part => part.contains("collective effect"))
  expect warning is some(found)
    and found.contains("weight_error")
    and found.contains("--loss 0 --duplication 0 --crash-rate 0 --delay 1e-6")
}

fn does_readme_show(command: Str, output: Str) -> Bool {
  shown = output.lines().map(line => "    {line}").map(line => "{line.trim_end()}").join("\n")
  readme.contains("    $ {command}\n{shown}\n\n")
}

test "the README shows the file that its examples use" {
  text = two_labs.utf8() else panic("the example is text")
  expect does_readme_show("cat examples/two-labs.txt", text)
}

// This also notices a change that gives an old seed a different run.
test "the README's examples show what the commands print" with scenarios {
  command = each(
    "compare examples/two-labs.txt",
    "run examples/two-labs.txt",
    "compare --graph complete --graph ring --margin 0 --margin 1 --margin 8",
    "curve --graph ring --margin 1 --max-time 1000 --log --steps 6",
  )
  with_tool(() => {
    expect does_readme_show("tmp/main {command}", run_command(command).stdout)
  })
}
