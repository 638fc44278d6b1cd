// The command line. Only this module reads or prints.
import cli
import io
import system
import ./comparison
import ./study { Study, YearCount }
import ./summary
import ./years { TooLarge }

// Plays seeded years of claims through an insurer's reinsurance plans.
type Command =
  | compare(study: cli.File, Run)  // compare the plans by cost and by chance of running short

data Run {
  years: YearCount?,  // play N years, in place of the study's number
  seed: Int?,         // use this seed, in place of the study's
}

Command is cli.Cli
Run is cli.Cli

// A mistake in what the user supplied.
type Refusal { message: Text }

fn load(file: cli.File, seed: Int?, year_count: YearCount? = none) -> Study {
  text = io.read(file.path()) catch e { fail Refusal { message: "{e}" } }
  written = study.read(text) catch e { fail Refusal { message: "{file.text()}: {e}" } }
  Study { ..written, seed: seed else written.seed, years: year_count else written.years }
}

fn run(command: Command) {
  match command {
    :compare(file, options) => {
      loaded = load(file, options.seed, options.years)
      io.write_stdout(comparison.report(loaded, summary.summarize(loaded)))
    }
  }
}

fn report_error(exit_code: u8, message: Str) -> u8 {
  io.report(exit_code, "stormyears: {system.unquoted_line(message)}")
}

fn main() -> u8 {
  command = cli.read<Command>("stormyears") catch e { return cli.report(e) }
  run(command) catch failure {
    return match failure {
      TooLarge(e) => report_error(
        1,
        "year {e.year}, {e.peril}: {e.excess.message}. Lower its figures, or set a cap",
      )
      Refusal(e) => report_error(2, e.message)
      io.Error(e) => report_error(3, "the output is incomplete: {e}")
    }
  }

  0
}
