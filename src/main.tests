// These tests run the real main on a simulated machine, and try its options and exit codes. Those
// of each command and rule are in end_to_end/, and use the helpers here.
import server/scenarios { CommandResult, run_command, start_command }
import ./samples { small_study }

pub fn with_study(text: Str, scene: fn()) {
  scenarios.run(main, autostart: false, files: [("study.json", text)], scene)
}

pub fn expect_output(text: Str, command: Str, expected: Str) {
  with_study(text, () => {
    expect run_command(command) == CommandResult { stdout: expected }
  })
}

pub fn expect_comparison(text: Str, expected: Str) {
  expect_output(text, "compare study.json", expected)
}

// Expects the command to print nothing but this message.
pub fn expect_error(text: Str, command: Str, exit_code: u8, message: Str) {
  with_study(text, () => {
    expect run_command(command) == CommandResult { exit_code, stderr: "stormyears: {message}\n" }
  })
}

pub fn expect_refusal(text: Str, reason: Str, command: Str = "compare study.json") {
  expect_error(text, command, 2, "study.json: {reason}")
}

fn expect_too_large(text: Str, excess: Str) {
  expect_error(text, "compare study.json", 1, "{excess}. Lower its figures, or set a cap")
}

test "options replace the study's seed and number of years" with scenarios {
  with_study(small_study, () => {
    first = run_command("compare study.json --years 20").stdout
    expect first.starts_with("20 years from seed 5.")
    expect run_command("compare study.json --years 20 --seed 5").stdout == first
    other = run_command("compare study.json --years 20 --seed 6").stdout
    expect other.lines()[1..] != first.lines()[1..]
  })
}

test "a missing file, a bad study or a bad option exits with 2" with scenarios {
  text = small_study.replace("Bare", "Covered")
  expect_error(text, "compare x", 2, `"x": no such file or folder`)
  expect_refusal(text, "two plans have the same name")
  with_study(text, () => {
    expect run_command("compare study.json --years 0").stderr.contains("--years")
    expect run_command("").exit_code == 2
  })
}

test "a year that's too large to count exits with 1, and prints no figures" with scenarios {
  expect_too_large(
    small_study.replace("12.34", "1e15"),
    "year 1, Leak: the year's claims come to more than 1e15",
  )
}

test "a delay of more than 1e9 days exits with 1" with scenarios {
  text = `
    {"seed": 1, "years": 1, "insurer": {"opening_funds": 100, "yearly_income": 0},
     "perils": [
       {"name": "Fire", "per_year": 2, "size": {"kind": "fixed", "value": 10},
        "delay_days": {"kind": "fixed", "value": 1000000001}}],
     "plans": [{"name": "Bare", "layers": []}]}
    `
  expect_too_large(text, "year 1, Fire: a delay or a storm of more than 1e9 days")
}

test "a reader that goes away ends the tool with 141" with scenarios {
  with_study(small_study, () => {
    process = start_command("years study.json")
    process.close_output()
    expect process.wait_for_exit(1m) == 141
  })
}
