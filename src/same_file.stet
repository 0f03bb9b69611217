// Keeps a results file from being overwritten by the chart, or counted twice. Both checks go by a
// file's Identity, and neither reads any results. A source with no path is standard input.
import cli
import io

// What a file is, whichever name or link leads to it.
type Identity =
  | ordinary(device: Int, inode: Int)
  | special(device: Int, inode: Int)  // Such as a terminal or a pipe.
  | untraced_input                    // Standard input, where the system can't say what it is.

// It's none for a file that's missing, which is the same as no other.
fn identity_of(source: Path?) -> Identity? {
  found = if source is some(named) {
    try io.stat(named)
  } else {
    stat_of_standard_input() else return :untraced_input
  }

  if found.kind == :file { return :ordinary(found.device, found.inode) }
  :special(found.device, found.inode)
}

// stat_file leaves out a pipe, and a file that's been partly read or is open for writing too.
fn stat_of_standard_input() -> io.Stat? {
  if Stdin.stat_file() is :ok(redirected) { redirected } else { io.stat("/dev/stdin") }
}

pub type Clash = chart_over_results | given_twice(first: cli.FileOrDash, second: cli.FileOrDash)

pub Clash is Shown {
  fn text(self) -> LogLine {
    :given_twice(first, second) = self else return "--svg would overwrite the results"
    problem: LogLine = "--results-file: {name_of(first)} is given twice"
    if first.text() == second.text() { return problem }
    "{problem}, the second time as {name_of(second)}"
  }
}

fn name_of(source: cli.FileOrDash) -> LogLine {
  if source.file() is some(file) { "{file.text()}" } else { "standard input" }
}

// `--svg -` only prints the chart, so where the shell sends that isn't checked.
pub fn find_clash(sources: [cli.FileOrDash], svg: cli.FileOrDash?) -> Clash? {
  if svg?.file() is some(chart)
      and sources.any(source => would_overwrite(chart.path(), source.path())) {
    return :chart_over_results
  }

  first_repeat(sources)
}

// This differs from `first_repeat` in one way. Standard input counts here only if it's an ordinary
// file, since a terminal can both give the results and show the chart.
fn would_overwrite(chart: Path, source: Path?) -> Bool {
  identity = identity_of(source) else return false
  if source is none and identity is not :ordinary(_, _) { return false }
  identity_of(chart) == identity
}

fn first_repeat(sources: [cli.FileOrDash]) -> Clash? {
  var seen = Map<Identity, cli.FileOrDash>()
  for source in sources {
    identity = identity_of(source.path()) else continue  // Reading it will say that it's missing.
    if seen.get(identity) is some(first) { return :given_twice(first, source) }
    seen[identity] = source
  }

  none
}
