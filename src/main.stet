// Exits with 0 if all went well, 1 if a trial ran out of time, and 2 for a mistake in the input.
import cli
import io
import system
import ./group { Group, InvalidGroup }
import ./options { Options }
import ./story
import ./trial { Trial }

fn read_group(file: cli.FileOrDash) -> Group {
  bytes = io.reader_or_stdin(file.path()).read_all()
  name = if file.path() is none { "standard input" } else { file.text() }
  text = bytes.utf8() else fail InvalidGroup { reason: "{name}: it isn't UTF-8 text" }
  Group.parse(text) catch e { fail InvalidGroup { reason: "{name}: {e.reason}" } }
}

fn run(options: Options, file: cli.FileOrDash, is_traced: Bool) -> u8 {
  group = read_group(file)
  var trial = Trial(group, options.conditions(), options.seed)
  story.tell(edit trial, group, options.time_limit(), is_traced, line => Console.print(line))
  if trial.outcome.verdict is none { 1 } else { 0 }
}

fn dispatch(options: Options) -> u8 {
  match options.command {
    :run(file, how) => run(options, file, how.trace)
  }
}

fn main() -> u8 {
  options = cli.read<Options>("majority") catch e { return cli.report(e) }
  dispatch(options) catch e {
    reason = match e {
      InvalidGroup(invalid) => invalid.reason
      io.Error(error) => "{error.unquoted()}"
    }

    io.report(2, "majority: {system.unquoted_line(reason)}")
  }
}
