// These tests run the real main on a simulated machine.
import csv
import server/scenarios { CommandResult, run_command, start_command }
import ./money { Money }
import ./samples { small_study }

fn with_study(text: Str, scene: fn()) {
  scenarios.run(main, autostart: false, files: [("study.json", text)], scene)
}

// With no perils, nothing is left to chance. The premium leaves on the first day, when the first 1
// of income arrives.
const calm_study = `
  {"years": 10, "perils": [],
   "insurer": {"opening_funds": 100, "yearly_income": 365, "minimum_funds": 50},
   "plans": [{"name": "Dear", "layers": [{"name": "Cat", "attachment": 5, "limit": 9, "premium": 60}]},
             {"name": "Bare", "layers": []}]}
  `

test "compare prints every section" with scenarios {
  expected = """
    10 years from seed 1. Claims average 0 a year.

    Cost in an average year
    Plan  Premium  Reinstatements  Recovered  Net cost  Claims kept
    Dear       60               0          0        60            0
    Bare        0               0          0         0            0

    Lowest funds (they open at 100, and are short below 50)
    Plan  Runs short          95% range  By 31 Dec  Ends short  1 in 10  1 in 100  1 in 200  Worst  In year
    Dear     100.00%  72.25% to 100.00%    100.00%       0.00%       41         -         -     41        1
    Bare       0.00%    0.00% to 27.75%      0.00%       0.00%      100         -         -    100        1

    When protection runs out
    Plan  Layer  Average paid    Hit  Used up  Median date  First in year
    Dear  Cat               0  0.00%    0.00%            -              -

    From cheapest to dearest
    Bare  costs least
    Dear  costs 60 a year more than Bare, and runs short no less often

    """
  with_study(calm_study, () => {
    expect run_command("compare study.json") == CommandResult { stdout: expected }
  })
}

test "compare shows the minimum that years are judged by" with scenarios {
  with_study(calm_study.replace(": 100,", ": 15.7,").replace(": 50}", ": 15.9}"), () => {
    expect run_command("compare study.json").stdout
      .contains("(they open at 15.70, and are short below 15.90)")
  })
}

test "options replace the study's seed and number of years" with scenarios {
  with_study(small_study, () => {
    first = run_command("compare study.json --years 20").stdout
    expect first.starts_with("20 years from seed 5.")
    expect run_command("compare study.json --years 20 --seed 5").stdout == first
    other = run_command("compare study.json --years 20 --seed 6").stdout
    expect other.lines()[1..] != first.lines()[1..]
  })
}

test "a missing file, a bad study or a bad option exits with 2" with scenarios {
  with_study(small_study.replace("Bare", "Covered"), () => {
    expect run_command("compare x")
      == CommandResult { exit_code: 2, stderr: "stormyears: \"x\": no such file or folder\n" }
    expect run_command("compare study.json") == CommandResult {
      exit_code: 2,
      stderr: "stormyears: study.json: two plans have the same name\n",
    }

    expect run_command("compare study.json --years 0").stderr.contains("--years")
    expect run_command("").exit_code == 2
  })
}

test "a year that's too large to count exits with 1, and prints no figures" with scenarios {
  with_study(small_study.replace("12.34", "1e15"), () => {
    expect run_command("compare study.json") == CommandResult {
      exit_code: 1,
      stderr: "stormyears: year 1, Leak: the year's claims come to more than 1e15. "
        + "Lower its figures, or set a cap\n",
    }
  })
}

test "replay shows every plan, or the one that's named" with scenarios {
  with_study(small_study, () => {
    bare = run_command("replay study.json 7 --plan Bare").stdout
    covered = run_command("replay study.json 7 --plan Covered").stdout
    expect covered.starts_with("== Year 7 from seed 5, under Covered ==\n")
    expect run_command("replay study.json 7") == CommandResult { stdout: "{bare}\n{covered}" }
    expect run_command("replay study.json 7 --seed 6").stdout.starts_with("== Year 7 from seed 6")
    expect run_command("replay study.json 0").exit_code == 2
    expect run_command("replay study.json 7 --plan Other") == CommandResult {
      exit_code: 2,
      stderr: "stormyears: no plan is named Other. The study has Bare, Covered\n",
    }
  })
}

test "years lists each plan in each year" with scenarios {
  with_study(calm_study.replace("60}", "160}"), () => {
    expect run_command("years study.json --years 2").stdout.lines()[1..] == [
      "1,Dear,0.00,0.00,0.00,160.00,0.00,-59.00,1,305.00,1,0",
      "1,Bare,0.00,0.00,0.00,0.00,0.00,100.00,1,465.00,0,0",
      "2,Dear,0.00,0.00,0.00,160.00,0.00,-59.00,1,305.00,1,0",
      "2,Bare,0.00,0.00,0.00,0.00,0.00,100.00,1,465.00,0,0",
    ]
  })
}

data ClaimRow { amount: Money }
data YearRow { year: Int, claims: Money }
ClaimRow is csv.Csv
YearRow is csv.Csv

test "the claims that are listed are the ones that every plan faced" with scenarios {
  with_study(small_study, () => {
    listed = csv.decode<ClaimRow>(run_command("claims study.json 3 --seed 9").stdout, ',')
    total = listed.sum(row => row.amount)
    rows = csv.decode<YearRow>(run_command("years study.json --years 4 --seed 9").stdout, ',')
    expect total > 0 and rows.filter(row => row.year == 3).map(row => row.claims) == [total, total]
  })
}

test "a reader that goes away ends the tool with 141" with scenarios {
  with_study(small_study, () => {
    process = start_command("years study.json")
    process.close_output()
    expect process.wait_for_exit(1m) == 141
  })
}
