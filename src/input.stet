// Gathers the results so far from wherever the options say they are, in order.
import cli
import io
import ./options { Options }
import ./results { BadLine, read_results }
import ./review { Finding }
import ./sheet { Column }

pub type BadResultsFile { name: Text, problem: BadLine }

pub BadResultsFile is Shown {
  fn text(self) -> LogLine { "{@name}: {@problem}" }
}

pub fn read_findings(options: Options) -> List<Finding> {
  if options.column is some(name) { return read_sheets(options.results_files, name) }
  var findings = read_results(options.results.join("\n"))
  for source in options.results_files {
    text = text_of(source)
    findings += read_results(text) catch problem {
      file = source.file() else fail problem
      fail BadResultsFile { name: file.text(), problem }
    }
  }

  findings
}

fn read_sheets(sources: [cli.FileOrDash], name: Str) -> List<Finding> {
  var column = Column(name)
  for source in sources { column.add_sheet(source.file()?.text(), text_of(source)) }
  column.findings
}

fn text_of(source: cli.FileOrDash) -> Text {
  io.reader_or_stdin(source.path()).read_all().utf8_lossy()
}
