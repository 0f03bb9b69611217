import cli
import io
import ./assessment { Assessment }
import ./chart { chart }
import ./input { read_findings }
import ./options { Options }
import ./report { report }
import ./same_file { find_clash }

fn write_output(assessment: Assessment, svg: cli.FileOrDash?) {
  if svg is some(target) {
    io.save_or_print(target.path(), add => add(chart(assessment)))
    if target.file() is none { return }
  }

  io.write_stdout(report(assessment))
}

fn main() -> u8 {
  options = cli.read<Options>("when-to-stop") catch e { return cli.report(e) }
  clash = find_clash(options.results_files, options.svg) catch e {
    return io.report(2, "when-to-stop: {e}")
  }

  if clash is some(problem) { return cli.report(cli.invalid("when-to-stop", "{problem}")) }

  results = read_findings(options) catch e { return io.report(2, "when-to-stop: {e}") }
  plan = options.plan() catch e { return cli.report(cli.invalid("when-to-stop", "{e}")) }

  assessment = Assessment(plan, results)
  write_output(assessment, options.svg) catch e { return io.report(1, "when-to-stop: {e}") }
  0
}
