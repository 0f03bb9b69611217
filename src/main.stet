import cli
import io
import ./assessment { Assessment }
import ./percent { Percent, whole }
import ./plan { MaxSample, Plan }
import ./report { report }
import ./results { read_results }
import ./wald { Terms }

// Says when a file-by-file review can stop, by Wald's sequential test.
data Options {
  acceptable: Percent,            // an error rate that should pass, such as 2%
  unacceptable: Percent,          // an error rate that should fail, such as 8%
  reject_risk: Percent,           // the risk of rejecting a batch at the acceptable rate
  accept_risk: Percent,           // the risk of accepting a batch at the unacceptable rate
  max_sample: MaxSample,          // the most files to check
  results: List<Text>,            // the results so far: . or ok if clean, x or error if not
  results_file: cli.FileOrDash?,  // read the results from a file, or - for standard input
}
  where acceptable.parts < unacceptable.parts, "--acceptable must be below --unacceptable",
    reject_risk.parts + accept_risk.parts < whole, "the two risks must add up to under 100%",
    results.is_empty() or results_file is none, "give --results or --results-file, not both"

Options is cli.Cli {
  acceptable as "--acceptable RATE",
  unacceptable as "--unacceptable RATE",
  reject_risk as "--reject-risk RISK",
  accept_risk as "--accept-risk RISK",
  max_sample as "--max-sample FILES"
}

fn Options.terms(self) -> Terms {
  Terms {
    acceptable: @acceptable,
    unacceptable: @unacceptable,
    reject_risk: @reject_risk,
    accept_risk: @accept_risk,
  }
}

fn Options.results_text(self) -> Text {
  file = @results_file else return @results.join("\n")
  io.reader_or_stdin(file.path()).read_all().utf8_lossy()
}

fn main() -> u8 {
  options = cli.read<Options>("when-to-stop") catch e { return cli.report(e) }
  results = read_results(options.results_text()) catch e {
    return io.report(2, "when-to-stop: {e}")
  }

  assessment = Assessment(Plan(options.terms(), options.max_sample), results)
  io.write_stdout(report(assessment)) catch e { return io.report(1, "when-to-stop: {e}") }
  0
}
