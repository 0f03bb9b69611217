import cli
import io
import ./assessment { Assessment }
import ./chart { chart }
import ./input { read_findings }
import ./options { BadClosingNumber, Options }
import ./report { report }
import ./same_file { Clash, find_clash }

// The order of these steps decides which of several mistakes is reported.
fn assess(options: Options) -> Assessment {
  if find_clash(options.results_files, options.svg) is some(clash) { fail clash }
  results = read_findings(options)
  Assessment(options.plan(), results)
}

fn write_output(assessment: Assessment, svg: cli.FileOrDash?) {
  if svg is some(target) {
    io.save_or_print(target.path(), add => add(chart(assessment)))
    if target.file() is none { return }
  }

  io.write_stdout(report(assessment))
}

fn main() -> u8 {
  options = cli.read<Options>("when-to-stop") catch e { return cli.report(e) }
  assessment = assess(options) catch e {
    // A mistake on the command line points to --help. One in the results or their files doesn't.
    return match e {
      Clash(_) | BadClosingNumber(_) => cli.report(cli.invalid("when-to-stop", "{e}"))
      else => io.report(2, "when-to-stop: {e}")
    }
  }

  write_output(assessment, options.svg) catch e { return io.report(1, "when-to-stop: {e}") }
  0
}
