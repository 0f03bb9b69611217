import cli
import io
import system
import ./assessment { Assessment }
import ./chart { chart }
import ./closing { close_automatically }
import ./percent { Percent, whole }
import ./plan { ClosingNumbers, Plan, most_files }
import ./report { report }
import ./results { BadLine, read_results }
import ./review { Finding }
import ./sheet { Column }
import ./wald { Terms }

// Says when a file-by-file review can stop, by Wald's sequential test.
data Options {
  acceptable: Percent,  // an error rate that should pass, such as 2%
  unacceptable: Percent,  // an error rate that should fail, such as 8%
  reject_risk: Percent,  // the risk of rejecting a batch at the acceptable rate
  accept_risk: Percent,  // the risk of accepting a batch at the unacceptable rate
  max_sample: MaxSampleOption,  // the most files to check
  close: CloseOption?,  // at the maximum, accept up to N errors. auto chooses N
  results: List<Text>,  // the results so far: . or ok if clean, x or error if not
  results_files: List<cli.FileOrDash>,  // read the results from a file, or - for standard input
  column: Text?,  // read each file as CSV, with the results under this heading
  svg: cli.FileOrDash?,  // save the chart, or with - print it in place of the report
}
  where acceptable.parts < unacceptable.parts, "--acceptable must be below --unacceptable",
    reject_risk.parts + accept_risk.parts < whole, "the two risks must add up to under 100%",
    results.is_empty() or results_files.is_empty(), "give --results or --results-file, not both",
    column is none or not results_files.is_empty(), "--column needs --results-file"

Options is cli.Cli {
  acceptable as "--acceptable RATE",
  unacceptable as "--unacceptable RATE",
  reject_risk as "--reject-risk RISK",
  accept_risk as "--accept-risk RISK",
  max_sample as "--max-sample FILES",
  close as "--close N",
  results_files as "--results-file FILE",
  column as "--column NAME"
}

type MaxSampleOption = LongNumber
  where it.value >= 1, "must be at least 1", it.value <= most_files, "must be at most 1,000,000"

// A whole number of any length. One that's too long for an Int is read as the nearest Int, so that
// its refusal names the option's own limit. cli would only say that it's out of range.
data LongNumber { value: Int }

LongNumber is Shown {
  fn text(self) -> Text { "{@value}" }
}

LongNumber is FromText {
  misfit = "has to be an integer"

  fn read(text: Str) -> LongNumber? {
    value = text.parse_int() catch e {
      if e == :malformed { return none }
      if text.starts_with("-") { Int.min_value() } else { Int.max_value() }
    }

    LongNumber { value }
  }
}

type CloseOption = auto | number(LongNumber)

CloseOption is Shown {
  fn text(self) -> Text {
    if self is :number(number) { "{number}" } else { "auto" }
  }
}

CloseOption is FromText {
  misfit = "has to be a whole number or auto"

  fn read(text: Str) -> CloseOption? {
    if text == "auto" { :auto } else { :number(try LongNumber.read(text)) }
  }
}

fn Options.terms(self) -> Terms {
  Terms {
    acceptable: @acceptable,
    unacceptable: @unacceptable,
    reject_risk: @reject_risk,
    accept_risk: @accept_risk,
  }
}

type BadClosingNumber { allowed: ClosingNumbers }

BadClosingNumber is Shown {
  fn text(self) -> LogLine {
    range = "{@allowed.least.with_commas()} to {@allowed.most.with_commas()}"
    "--close: for this plan, a number must be from {system.unquoted_line(range)}"
  }
}

fn Options.plan(self) -> Plan {
  wald = Plan(@terms(), @max_sample.value)
  close = @close else return wald
  :number(LongNumber { value: number }) = close else return close_automatically(wald)
  allowed = wald.closing_numbers(wald.max_sample())
  if not allowed.has(number) { fail BadClosingNumber { allowed } }
  wald.closed(number)
}

type BadResultsFile { name: Text, problem: BadLine }

BadResultsFile is Shown {
  fn text(self) -> LogLine { "{@name}: {@problem}" }
}

fn Options.findings(self) -> List<Finding> {
  if @column is some(name) { return read_sheets(@results_files, name) }
  var findings = read_results(@results.join("\n"))
  for source in @results_files {
    text = text_of(source)
    findings += read_results(text) catch problem {
      file = source.file() else fail problem
      fail BadResultsFile { name: file.text(), problem }
    }
  }

  findings
}

fn read_sheets(sources: [cli.FileOrDash], name: Str) -> List<Finding> {
  var column = Column(name)
  for source in sources { column.add_sheet(source.file()?.text(), text_of(source)) }
  column.findings
}

fn text_of(source: cli.FileOrDash) -> Text {
  io.reader_or_stdin(source.path()).read_all().utf8_lossy()
}

type GivenTwice { first: cli.FileOrDash, second: cli.FileOrDash }

GivenTwice is Shown {
  fn text(self) -> LogLine {
    problem: LogLine = "--results-file: {name_of(@first)} is given twice"
    if @first.text() == @second.text() { return problem }
    "{problem}, the second time as {name_of(@second)}"
  }
}

fn name_of(source: cli.FileOrDash) -> LogLine {
  if source.file() is some(file) { "{file.text()}" } else { "standard input" }
}

fn Options.repeated_source(self) -> GivenTwice? {
  var seen = Map<Identity, cli.FileOrDash>()
  for source in @results_files {
    identity = identity_of(source.path()) else continue  // Reading it will say that it's missing.
    if seen.get(identity) is some(first) { return GivenTwice { first, second: source } }
    seen[identity] = source
  }

  none
}

// What a source is, whichever name or link leads to it.
type Identity = file(device: Int, inode: Int) | standard_input

fn identity_of(source: Path?) -> Identity? {
  found = if source is some(named) {
    try io.stat(named)
  } else {
    stat_of_standard_input() else return :standard_input
  }

  :file(found.device, found.inode)
}

// stat_file leaves out a pipe, and a file that's been partly read or is open for writing too.
fn stat_of_standard_input() -> io.Stat? {
  if Stdin.stat_file() is :ok(redirected) { redirected } else { io.stat("/dev/stdin") }
}

fn Options.would_overwrite_results(self) -> Bool {
  output = @svg?.file() else return false
  @results_files.any(source => is_read_from(source.path(), output.path()))
}

// A source with no path is standard input, which may have been redirected from the file. Only an
// ordinary file counts there, since a terminal can both give the results and show the chart.
fn is_read_from(source: Path?, file: Path) -> Bool {
  if source is some(named) { return io.is_same_file(named, file) }
  input = stat_of_standard_input() else return false
  input.kind == :file and io.stat(file) is some(found) and found.is_same_file(input)
}

fn write_output(assessment: Assessment, svg: cli.FileOrDash?) {
  if svg is some(target) {
    io.save_or_print(target.path(), add => add(chart(assessment)))
    if target.file() is none { return }
  }

  io.write_stdout(report(assessment))
}

fn main() -> u8 {
  options = cli.read<Options>("when-to-stop") catch e { return cli.report(e) }
  is_unsafe = options.would_overwrite_results() catch e { return io.report(2, "when-to-stop: {e}") }
  if is_unsafe {
    return cli.report(cli.invalid("when-to-stop", "--svg would overwrite the results"))
  }

  repeated = options.repeated_source() catch e { return io.report(2, "when-to-stop: {e}") }
  if repeated is some(problem) { return cli.report(cli.invalid("when-to-stop", "{problem}")) }

  results = options.findings() catch e { return io.report(2, "when-to-stop: {e}") }
  plan = options.plan() catch e { return cli.report(cli.invalid("when-to-stop", "{e}")) }

  assessment = Assessment(plan, results)
  write_output(assessment, options.svg) catch e { return io.report(1, "when-to-stop: {e}") }
  0
}
