// The command line, and the plan that it asks for. The comments on Options are what --help prints.
import cli
import system
import ./closing { close_automatically }
import ./percent { Percent, whole }
import ./plan { ClosingNumbers, Plan, most_files }
import ./wald { Terms }

// Says when a file-by-file review can stop, by Wald's sequential test.
pub data Options {
  acceptable: Percent,  // an error rate that should pass, such as 2%
  unacceptable: Percent,  // an error rate that should fail, such as 8%
  reject_risk: Percent,  // the risk of rejecting a batch at the acceptable rate
  accept_risk: Percent,  // the risk of accepting a batch at the unacceptable rate
  max_sample: MaxSampleOption,  // the most files to check
  close: CloseOption?,  // at the maximum, accept up to N errors. auto chooses N
  results: List<Text>,  // the results so far: . or ok if clean, x or error if not
  results_files: List<cli.FileOrDash>,  // read the results from a file, or - for standard input
  column: Text?,  // read each file as CSV, with the results under this heading
  svg: cli.FileOrDash?,  // save the chart, or with - print it in place of the report
}
  where acceptable.parts < unacceptable.parts, "--acceptable must be below --unacceptable",
    reject_risk.parts + accept_risk.parts < whole, "the two risks must add up to under 100%",
    results.is_empty() or results_files.is_empty(), "give --results or --results-file, not both",
    column is none or not results_files.is_empty(), "--column needs --results-file"

pub Options is cli.Cli {
  acceptable as "--acceptable RATE",
  unacceptable as "--unacceptable RATE",
  reject_risk as "--reject-risk RISK",
  accept_risk as "--accept-risk RISK",
  max_sample as "--max-sample FILES",
  close as "--close N",
  results_files as "--results-file FILE",
  column as "--column NAME"
}

type MaxSampleOption = LongNumber
  where it.value >= 1, "must be at least 1", it.value <= most_files, "must be at most 1,000,000"

// A whole number of any length. One that's too long for an Int is read as the nearest Int, so that
// its refusal names the option's own limit. cli would only say that it's out of range.
data LongNumber { value: Int }

LongNumber is Shown {
  fn text(self) -> Text { "{@value}" }
}

LongNumber is FromText {
  misfit = "has to be an integer"

  fn read(text: Str) -> LongNumber? {
    value = text.parse_int() catch e {
      if e == :malformed { return none }
      if text.starts_with("-") { Int.min_value() } else { Int.max_value() }
    }

    LongNumber { value }
  }
}

type CloseOption = auto | number(LongNumber)

CloseOption is Shown {
  fn text(self) -> Text {
    if self is :number(number) { "{number}" } else { "auto" }
  }
}

CloseOption is FromText {
  misfit = "has to be a whole number or auto"

  fn read(text: Str) -> CloseOption? {
    if text == "auto" { :auto } else { :number(try LongNumber.read(text)) }
  }
}

fn Options.terms(self) -> Terms {
  Terms {
    acceptable: @acceptable,
    unacceptable: @unacceptable,
    reject_risk: @reject_risk,
    accept_risk: @accept_risk,
  }
}

pub type BadClosingNumber { allowed: ClosingNumbers }

pub BadClosingNumber is Shown {
  fn text(self) -> LogLine {
    range = "{@allowed.least.with_commas()} to {@allowed.most.with_commas()}"
    "--close: for this plan, a number must be from {system.unquoted_line(range)}"
  }
}

pub fn Options.plan(self) -> Plan {
  wald = Plan(@terms(), @max_sample.value)
  close = @close else return wald
  :number(LongNumber { value: number }) = close else return close_automatically(wald)
  allowed = wald.closing_numbers(wald.max_sample())
  if not allowed.has(number) { fail BadClosingNumber { allowed } }
  wald.closed(number)
}
