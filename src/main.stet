import cli
import io
import system
import ./advice
import ./program
import ./report
import ./risk { Limit }
import ./settings as run_settings { Settings, TrialCount }

// Tells a housing program how many rent vouchers it can safely issue each month.
data Options {
  file: cli.File,                // the program's budget, totals, rents and rates, as JSON
  limit: Limit = 5,              // the highest chance of overspending to accept
  trials: TrialCount = 100_000,  // how many fresh trials a plan is checked on
  seed: u64 = 1,                 // another seed gives other trials
}

Options is cli.Cli { file as "FILE", limit as "--limit PERCENT" }

fn complain(exit_code: u8, message: Str) -> u8 {
  io.report(exit_code, "vouchers: {system.unquoted_line(message)}")
}

fn main() -> u8 {
  options = cli.read<Options>("vouchers") catch e { return cli.report(e) }
  source = io.read(options.file.path()) catch e { return complain(2, "{e}") }
  entered = program.parse(source) catch e { return complain(2, "{options.file.text()}: {e}") }
  settings = Settings { limit: options.limit, trials: options.trials, seed: options.seed }
  given = advice.advise(entered, settings) catch advice.TooFewTrials(_) {
    return complain(2, "too few trials to be sure of so low a limit: raise --trials")
  }

  io.write_stdout(report.text(entered, settings, given)) catch e {
    return complain(3, "the report is incomplete: {e}")
  }

  match given {
    :recommended(_) => 0
    :none_met(_) => 1
  }
}
