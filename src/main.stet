// The command line. Only this module reads or prints.
import cli
import io
import system
import ./comparison
import ./exports
import ./plans { Plan }
import ./replay
import ./study { Study, YearCount }
import ./summary
import ./years { TooLarge, YearNumber }

// Plays seeded years of claims through an insurer's reinsurance plans.
type Command =
  | compare(study: cli.File, Run)  // compare the plans by cost and by chance of running short
  | replay(study: cli.File, year: YearNumber, Replay)  // follow one year, loss by loss
  | years(study: cli.File, Run)  // list each plan's result in each year, as CSV
  | claims(study: cli.File, year: YearNumber, Seed)  // list one year's claims, as CSV

data Run {
  years: YearCount?,  // play N years, in place of the study's number
  seed: Int?,         // use this seed, in place of the study's
}

data Replay {
  plan: Text?,  // show only this plan
  seed: Int?,   // use this seed, in place of the study's
}

data Seed {
  seed: Int?,  // use this seed, in place of the study's
}

Command is cli.Cli
Run is cli.Cli
Replay is cli.Cli { plan as "--plan NAME" }
Seed is cli.Cli

// A mistake in what the user supplied.
type Refusal { message: Text }

fn load(file: cli.File, seed: Int?, year_count: YearCount? = none) -> Study {
  text = io.read(file.path()) catch e { fail Refusal { message: "{e}" } }
  written = study.read(text) catch e { fail Refusal { message: "{file.text()}: {e}" } }
  Study { ..written, seed: seed else written.seed, years: year_count else written.years }
}

fn choose_plans(loaded: Study, name: Text?) -> List<Plan> {
  wanted = name else return loaded.plans
  plan = loaded.plans.first_where(plan => plan.name == wanted) else {
    known = loaded.plans.map(plan => Text(plan.name)).join(", ")
    fail Refusal { message: "no plan is named {wanted}. The study has {known}" }
  }

  [plan]
}

fn run(command: Command) {
  match command {
    :compare(file, options) => {
      loaded = load(file, options.seed, options.years)
      io.write_stdout(comparison.report(loaded, summary.summarize(loaded)))
    }
    :replay(file, number, options) => {
      loaded = load(file, options.seed)
      chosen = choose_plans(loaded, options.plan)
      year = loaded.year(number)
      title = "Year {number} from seed {loaded.seed}"
      reports =
        chosen.map(plan => "== {title}, under {plan.name} ==\n\n{replay.report(year, plan)}")
      io.write_stdout(reports.join("\n"))
    }
    :years(file, options) => {
      loaded = load(file, options.seed, options.years)
      io.write_stdout(exports.years_header)
      loaded.each_year(
        (year, outcomes) => io.write_stdout(exports.year_rows(loaded, year, outcomes))
      )
    }
    :claims(file, number, options) => {
      year = load(file, options.seed).year(number)
      io.with_stdout(add => exports.write_claims(year.sources, add))
    }
  }
}

fn report_error(exit_code: u8, message: Str) -> u8 {
  io.report(exit_code, "stormyears: {system.unquoted_line(message)}")
}

fn main() -> u8 {
  command = cli.read<Command>("stormyears") catch e { return cli.report(e) }
  run(command) catch failure {
    return match failure {
      TooLarge(e) => report_error(
        1,
        "year {e.year}, {e.peril}: {e.excess.message}. Lower its figures, or set a cap",
      )
      Refusal(e) => report_error(2, e.message)
      io.Error(e) if e.reason is :closed => 141  // The reader left, as `head` does.
      io.Error(e) => report_error(3, "the output is incomplete: {e}")
    }
  }

  0
}
