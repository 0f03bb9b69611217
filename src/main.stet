import cli
import io
import ./assessment { Assessment }
import ./chart { chart }
import ./input { read_findings }
import ./options { Options }
import ./report { report }

type GivenTwice { first: cli.FileOrDash, second: cli.FileOrDash }

GivenTwice is Shown {
  fn text(self) -> LogLine {
    problem: LogLine = "--results-file: {name_of(@first)} is given twice"
    if @first.text() == @second.text() { return problem }
    "{problem}, the second time as {name_of(@second)}"
  }
}

fn name_of(source: cli.FileOrDash) -> LogLine {
  if source.file() is some(file) { "{file.text()}" } else { "standard input" }
}

fn repeated_source(options: Options) -> GivenTwice? {
  var seen = Map<Identity, cli.FileOrDash>()
  for source in options.results_files {
    identity = identity_of(source.path()) else continue  // Reading it will say that it's missing.
    if seen.get(identity) is some(first) { return GivenTwice { first, second: source } }
    seen[identity] = source
  }

  none
}

// What a source is, whichever name or link leads to it.
type Identity = file(device: Int, inode: Int) | standard_input

fn identity_of(source: Path?) -> Identity? {
  found = if source is some(named) {
    try io.stat(named)
  } else {
    stat_of_standard_input() else return :standard_input
  }

  :file(found.device, found.inode)
}

// stat_file leaves out a pipe, and a file that's been partly read or is open for writing too.
fn stat_of_standard_input() -> io.Stat? {
  if Stdin.stat_file() is :ok(redirected) { redirected } else { io.stat("/dev/stdin") }
}

fn would_overwrite_results(options: Options) -> Bool {
  output = options.svg?.file() else return false
  options.results_files.any(source => is_read_from(source.path(), output.path()))
}

// A source with no path is standard input, which may have been redirected from the file. Only an
// ordinary file counts there, since a terminal can both give the results and show the chart.
fn is_read_from(source: Path?, file: Path) -> Bool {
  if source is some(named) { return io.is_same_file(named, file) }
  input = stat_of_standard_input() else return false
  input.kind == :file and io.stat(file) is some(found) and found.is_same_file(input)
}

fn write_output(assessment: Assessment, svg: cli.FileOrDash?) {
  if svg is some(target) {
    io.save_or_print(target.path(), add => add(chart(assessment)))
    if target.file() is none { return }
  }

  io.write_stdout(report(assessment))
}

fn main() -> u8 {
  options = cli.read<Options>("when-to-stop") catch e { return cli.report(e) }
  is_unsafe = would_overwrite_results(options) catch e { return io.report(2, "when-to-stop: {e}") }
  if is_unsafe {
    return cli.report(cli.invalid("when-to-stop", "--svg would overwrite the results"))
  }

  repeated = repeated_source(options) catch e { return io.report(2, "when-to-stop: {e}") }
  if repeated is some(problem) { return cli.report(cli.invalid("when-to-stop", "{problem}")) }

  results = read_findings(options) catch e { return io.report(2, "when-to-stop: {e}") }
  plan = options.plan() catch e { return cli.report(cli.invalid("when-to-stop", "{e}")) }

  assessment = Assessment(plan, results)
  write_output(assessment, options.svg) catch e { return io.report(1, "when-to-stop: {e}") }
  0
}
