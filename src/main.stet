// Exits with 0 if all went well, 1 if a trial of `run` or `compare` ran out of time, and 2 for a
// mistake in the input. If the output can't be written, the runtime exits with 101.
import cli
import io
import system
import ./backlog { is_within_limit }
import ./comparison
import ./experiment { Experiment, Results }
import ./group { Group, written_total }
import ./group_file
import ./options { Curve, Options, Selection, with_limit }
import ./planning
import ./plot
import ./refusal { Refusal }
import ./rounding
import ./shape { Shape }
import ./story
import ./trial { Trial }

// No command builds a standard graph, or starts an experiment, that's beyond the limits.
claim before Shape.build(kind, size) {
  size <= if kind == :complete { 4000 } else { 1_000_000 }
}

claim before Experiment.run(setup: chosen, moments: times) {
  chosen.trials <= 1_000_000 and (times.size - 1) * chosen.trials <= 1_000_000
}

// No run or experiment starts with a delay that would pile up too many messages before it stops.
claim before story.tell(trial: told, limit: stop) {
  is_within_limit(told.simulation.group.members.size, told.simulation.conditions.delay, stop)
}

claim before Experiment.run(started, chosen, times) {
  is_within_limit(started.group.members.size, chosen.conditions.delay, chosen.time_limit)
    and if times.last() is some(stop) { stop == chosen.time_limit }
}

fn name_of(file: cli.FileOrDash) -> Text {
  if file.path() is none { "standard input" } else { "{file.text()}" }
}

fn read_group(file: cli.FileOrDash) -> Group {
  bytes = io.reader_or_stdin(file.path()).read_all()
  name = name_of(file)
  text = bytes.utf8() else fail Refusal { reason: "{name}: it isn't UTF-8 text" }
  group_file.parse(text) catch e { fail Refusal { reason: "{name}: {e.reason}" } }
}

// Output to a file or a pipe is buffered, so stopping the program would lose it.
fn print_now(text: Str) {
  Console.print(text)
  _ = Stdout.flush()
}

fn run(options: Options, file: cli.FileOrDash, is_traced: Bool) -> u8 {
  // Its last line announces the sign of the file's total, both as rounded and as written. Only if
  // it exits with 1 is there none.
  claim if succeeds {
    any read_group(source) returned votes {
      source == file
        and last Console.print(line) returned _
        and story.is_true_certificate(line, votes.total(), result != 1)
        and story.is_true_certificate(line, written_total(votes), result != 1)
    }
  }

  claim if fails { Console.print never called }

  // The trial has the file's own votes and contacts.
  claim before Trial.new(voters, _, _) { read_group(file) returned voters }

  group = read_group(file)
  backlog.check(name_of(file), group.members.size, options.delay, options.time_limit())
  rounding.check(name_of(file), group)
  var trial = Trial(group, options.conditions(), options.seed)
  story.tell(edit trial, options.time_limit(), is_traced, line => {
    // The next row may be hours away. A trace needs no flush, since it keeps filling the buffer.
    if is_traced { Console.print(line) } else { print_now(line) }
  })

  if trial.outcome.verdict is none { 1 } else { 0 }
}

// How the experiments are printed. A table comes at the end, and the others are CSV, which is
// printed as it goes.
type Output = comparison_table | comparison_csv | curve(Curve)

// If the output is CSV, its header and every experiment so far have been printed, and nothing is
// left in the buffer.
spec fn is_up_to_date(output: Output) -> Bool {
  if output is not :comparison_table {
    Console.print.calls.size == 1 + Experiment.run.calls.size
      and after Console.print(_) returned _ { Stdout.flush called }
  }
}

// The whole of `compare` and `curve`, which only differ in what they look at and print.
fn run_experiments(
  options: Options,
  files: [cli.FileOrDash],
  request: Selection,
  output: Output,
) -> u8 {
  // Slow work never keeps the CSV waiting, and the last experiment isn't left out.
  claim before Shape.build(_) { is_up_to_date(output) }
  claim before Experiment.run(_) { is_up_to_date(output) }
  claim if succeeds { is_up_to_date(output) }

  // A refusal prints nothing, and never waits for a graph to be built.
  claim if fails { Console.print never called and Shape.build never called }

  // A curve always has a moment to show.
  claim before Experiment.run(moments: times) {
    if output is :curve(_) { times.size > 0 }
  }

  // CSV begins with its header, and what's printed after an experiment is that experiment's lines.
  claim before Console.print(text) {
    match output {
      :comparison_table => true
      :comparison_csv => if Experiment.run called {
        last Experiment.run returned latest
          and last comparison.as_csv(listed) returned lines
          and identical(listed, latest)
          and text == lines
      } else {
        text == comparison.csv_header
      }
      :curve(_) => if Experiment.run called {
        last Experiment.run returned latest
          and last plot.as_csv(listed, _) returned lines
          and identical(listed, latest)
          and text == lines
      } else {
        last plot.header(_) returned heading and text == heading
      }
    }
  }

  setup = options.setup(request.trials)
  supplied = files.map(file => ("{file.text()}", read_group(file)))
  planned = planning.plan(request, supplied, setup)
  moments: List<F64> = if output is :curve(how) { how.moments(setup.time_limit) } else { [] }
  match output {
    :comparison_table => {}
    :comparison_csv => print_now(comparison.csv_header)
    :curve(how) => print_now(plot.header(how.each))
  }

  var for_table = List<Results>(), is_all_certified = true
  for series in planned {
    group = series.build_group(setup.seed)
    for margin in series.margins {
      results = Experiment(series.label, group, margin).run(setup, moments)
      if results.trials.any(trial => trial.outcome.verdict is none) { is_all_certified = false }
      match output {
        :comparison_table => for_table.push(results)
        :comparison_csv => print_now(comparison.as_csv(results))
        :curve(how) => print_now(plot.as_csv(results, how.each))
      }
    }
  }

  if output is :comparison_table { Console.print(comparison.as_table(for_table)) }

  // For a curve, running out of time is no failure.
  if is_all_certified or output is :curve(_) { 0 } else { 1 }
}

fn dispatch(options: Options) -> u8 {
  // A command that's refused prints nothing.
  claim if fails { Console.print never called }

  match options.command {
    :run(file, how) => run(options, file, how.trace)
    :compare(files, request, how) => run_experiments(
      options,
      files,
      request,
      if how.csv { :comparison_csv } else { :comparison_table },
    )
    :curve(files, request, how) => run_experiments(options, files, request, :curve(how))
  }
}

fn main() -> u8 {
  options = cli.read<Options>("majority") catch e { return cli.report(with_limit(e)) }
  dispatch(options) catch e {
    reason = match e {
      Refusal(refused) => refused.reason
      io.Error(error) => "{error.unquoted()}"
    }

    io.report(2, "majority: {system.unquoted_line(reason)}")
  }
}
