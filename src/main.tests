// These tests run the real main on a simulated machine.
import csv
import server/scenarios { CommandResult, run_command, start_command }
import ./money { Money }
import ./samples { small_study }

fn with_study(text: Str, scene: fn()) {
  scenarios.run(main, autostart: false, files: [("study.json", text)], scene)
}

// With no perils, nothing is left to chance. The premium leaves on the first day, when the first 1
// of income arrives.
const calm_study = `
  {"years": 10, "perils": [],
   "insurer": {"opening_funds": 100, "yearly_income": 365, "minimum_funds": 50},
   "plans": [{"name": "Dear", "layers": [{"name": "Cat", "attachment": 5, "limit": 9, "premium": 60}]},
             {"name": "Bare", "layers": []}]}
  `

test "compare prints every section" with scenarios {
  expected = """
    10 years from seed 1. Claims average 0 a year.

    Cost in an average year
    Plan  Premium  Reinstatements  Recovered  Net cost  Claims kept
    Dear       60               0          0        60            0
    Bare        0               0          0         0            0

    Lowest funds (they open at 100, and are short below 50)
    Plan  Runs short          95% range  By 31 Dec  Ends short  1 in 10  1 in 100  1 in 200  Worst  In year
    Dear     100.00%  72.25% to 100.00%    100.00%       0.00%       41         -         -     41        1
    Bare       0.00%    0.00% to 27.75%      0.00%       0.00%      100         -         -    100        1

    When protection runs out
    Plan  Layer  Average paid    Hit  Used up  Median date  First in year
    Dear  Cat               0  0.00%    0.00%            -              -

    From cheapest to dearest
    Bare  costs least
    Dear  costs 60 a year more than Bare, and runs short no less often

    """
  with_study(calm_study, () => {
    expect run_command("compare study.json") == CommandResult { stdout: expected }
  })
}

test "compare shows the minimum that years are judged by" with scenarios {
  with_study(calm_study.replace(": 100,", ": 15.7,").replace(": 50}", ": 15.9}"), () => {
    expect run_command("compare study.json").stdout
      .contains("(they open at 15.70, and are short below 15.90)")
  })
}

fn expect_output(text: Str, command: Str, expected: Str) {
  with_study(text, () => {
    expect run_command(command) == CommandResult { stdout: expected }
  })
}

fn expect_comparison(text: Str, expected: Str) {
  expect_output(text, "compare study.json", expected)
}

// Every fire is on 31 December, and the reinsurer pays 30 days after the insurer.
fn year_end_study(delay_days: Int) -> Text {
  `
    {"seed": 1, "years": 10, "insurer": {"opening_funds": 100, "yearly_income": 0},
     "perils": [{"name": "Fire", "per_year": 0.5, "season": {"from": "31 Dec", "to": "31 Dec"},
                 "size": {"kind": "fixed", "value": 150},
                 "delay_days": {"kind": "fixed", "value": DELAY}}],
     "plans": [{"name": "No cover", "layers": []},
               {"name": "Cover", "layers": [{"name": "Main", "attachment": 20, "limit": 130,
                 "premium": 70, "reinstatement_percents": [0, 0, 0], "recovery_days": 30}]}]}
    `.replace("DELAY", "{delay_days}")
}

test "a claim that's paid on 31 December is short by then" with scenarios {
  expected = """
    10 years from seed 1. Claims average 45 a year.

    Cost in an average year
    Plan      Premium  Reinstatements  Recovered  Net cost  Claims kept
    No cover        0               0          0         0           45
    Cover          70               0         39        31            6

    Lowest funds (they open at 100, and are short below 0)
    Plan      Runs short         95% range  By 31 Dec  Ends short  1 in 10  1 in 100  1 in 200  Worst  In year
    No cover      30.00%  10.78% to 60.32%     30.00%      30.00%      -50         -         -    -50        4
    Cover         30.00%  10.78% to 60.32%     30.00%       0.00%     -120         -         -   -120        4

    When protection runs out
    Plan   Layer  Average paid     Hit  Used up  Median date  First in year
    Cover  Main             39  30.00%    0.00%            -              -

    From cheapest to dearest
    No cover  costs least
    Cover     costs 31 a year more than No cover, and runs short no less often (too close to call)

    """
  expect_comparison(year_end_study(0), expected)
}

test "a claim that's paid on the next 1 January isn't short by 31 December" with scenarios {
  expected = """
    10 years from seed 1. Claims average 45 a year.

    Cost in an average year
    Plan      Premium  Reinstatements  Recovered  Net cost  Claims kept
    No cover        0               0          0         0           45
    Cover          70               0         39        31            6

    Lowest funds (they open at 100, and are short below 0)
    Plan      Runs short         95% range  By 31 Dec  Ends short  1 in 10  1 in 100  1 in 200  Worst  In year
    No cover      30.00%  10.78% to 60.32%      0.00%      30.00%      -50         -         -    -50        4
    Cover         30.00%  10.78% to 60.32%      0.00%       0.00%     -120         -         -   -120        4

    When protection runs out
    Plan   Layer  Average paid     Hit  Used up  Median date  First in year
    Cover  Main             39  30.00%    0.00%            -              -

    From cheapest to dearest
    No cover  costs least
    Cover     costs 31 a year more than No cover, and runs short no less often (too close to call)

    """
  expect_comparison(year_end_study(1), expected)
}

test "a year that closes exactly at the minimum doesn't end short" with scenarios {
  text = `
    {"seed": 1, "years": 1, "perils": [],
     "insurer": {"opening_funds": 10, "yearly_income": 365, "minimum_funds": 300.5},
     "plans": [{"name": "Exact", "layers": [{"name": "Main", "attachment": 20, "limit": 130,
                 "premium": 74.5, "reinstatement_percents": [0, 0, 0]}]},
               {"name": "Cent more", "layers": [{"name": "Main", "attachment": 20, "limit": 130,
                 "premium": 74.51, "reinstatement_percents": [0, 0, 0]}]}]}
    `
  expected = """
    1 year from seed 1. Claims average 0 a year.

    Cost in an average year
    Plan       Premium  Reinstatements  Recovered  Net cost  Claims kept
    Exact           74               0          0        74            0
    Cent more       75               0          0        75            0

    Lowest funds (they open at 10.00, and are short below 300.50)
    Plan       Runs short          95% range  By 31 Dec  Ends short  1 in 10  1 in 100  1 in 200   Worst  In year
    Exact         100.00%  20.65% to 100.00%    100.00%       0.00%        -         -         -  -63.50        1
    Cent more     100.00%  20.65% to 100.00%    100.00%     100.00%        -         -         -  -63.51        1

    When protection runs out
    Plan       Layer  Average paid    Hit  Used up  Median date  First in year
    Exact      Main              0  0.00%    0.00%            -              -
    Cent more  Main              0  0.00%    0.00%            -              -

    From cheapest to dearest
    Exact      costs least
    Cent more  costs 0 a year more than Exact, and runs short no less often (too close to call)

    """
  expect_comparison(text, expected)
}

// Any fire leaves the insurer short, unless it has cover.
fn rare_fire_study(years: Int) -> Text {
  `
    {"seed": 1, "years": YEARS, "insurer": {"opening_funds": 100, "yearly_income": 0},
     "perils": [{"name": "Fire", "per_year": 0.2, "size": {"kind": "fixed", "value": 150},
                 "delay_days": {"kind": "fixed", "value": 0}}],
     "plans": [{"name": "No cover", "layers": []},
               {"name": "Cover", "layers": [{"name": "Main", "attachment": 0, "limit": 150,
                 "premium": 60, "reinstatement_percents": [0, 0, 0]}]}]}
    `.replace("YEARS", "{years}")
}

test "4 short years against 0 are too close to call" with scenarios {
  expected = """
    24 years from seed 1. Claims average 25 a year.

    Cost in an average year
    Plan      Premium  Reinstatements  Recovered  Net cost  Claims kept
    No cover        0               0          0         0           25
    Cover          60               0         25        35            0

    Lowest funds (they open at 100, and are short below 0)
    Plan      Runs short        95% range  By 31 Dec  Ends short  1 in 10  1 in 100  1 in 200  Worst  In year
    No cover      16.67%  6.68% to 35.85%     16.67%      16.67%      -50         -         -    -50        7
    Cover          0.00%  0.00% to 13.80%      0.00%       0.00%       40         -         -     40        1

    When protection runs out
    Plan   Layer  Average paid     Hit  Used up  Median date  First in year
    Cover  Main             25  16.67%    0.00%            -              -

    From cheapest to dearest
    No cover  costs least
    Cover     costs 35 a year more than No cover, and cuts short years from 16.67% to 0.00% (too close to call)

    """
  expect_comparison(rare_fire_study(24), expected)
}

test "5 short years against 0 aren't too close to call" with scenarios {
  expected = """
    26 years from seed 1. Claims average 29 a year.

    Cost in an average year
    Plan      Premium  Reinstatements  Recovered  Net cost  Claims kept
    No cover        0               0          0         0           29
    Cover          60               0         29        31            0

    Lowest funds (they open at 100, and are short below 0)
    Plan      Runs short        95% range  By 31 Dec  Ends short  1 in 10  1 in 100  1 in 200  Worst  In year
    No cover      19.23%  8.51% to 37.88%     19.23%      19.23%      -50         -         -    -50        7
    Cover          0.00%  0.00% to 12.87%      0.00%       0.00%       40         -         -     40        1

    When protection runs out
    Plan   Layer  Average paid     Hit  Used up  Median date  First in year
    Cover  Main             29  19.23%    0.00%            -              -

    From cheapest to dearest
    No cover  costs least
    Cover     costs 31 a year more than No cover, and cuts short years from 19.23% to 0.00%

    """
  expect_comparison(rare_fire_study(26), expected)
}

test "12 short years against 4 are too close to call" with scenarios {
  text = `
    {"seed": 1, "years": 40, "insurer": {"opening_funds": 100, "yearly_income": 0},
     "perils": [{"name": "Fire", "per_year": 0.6, "size": {"kind": "fixed", "value": 150},
                 "delay_days": {"kind": "fixed", "value": 0}},
                {"name": "Theft", "per_year": 0.7, "size": {"kind": "fixed", "value": 40},
                 "delay_days": {"kind": "fixed", "value": 0}}],
     "plans": [{"name": "No cover", "layers": []},
               {"name": "Cover", "layers": [{"name": "Main", "attachment": 60, "limit": 90,
                 "premium": 40, "reinstatement_percents": [0]}]}]}
    `
  expected = """
    40 years from seed 1. Claims average 116 a year.

    Cost in an average year
    Plan      Premium  Reinstatements  Recovered  Net cost  Claims kept
    No cover        0               0          0         0          116
    Cover          40               0         52       -12           64

    Lowest funds (they open at 100, and are short below 0)
    Plan      Runs short         95% range  By 31 Dec  Ends short  1 in 10  1 in 100  1 in 200  Worst  In year
    No cover      50.00%  35.20% to 64.80%     50.00%      50.00%     -200         -         -   -430       22
    Cover         30.00%  18.07% to 45.43%     30.00%      30.00%      -80         -         -   -290       22

    When protection runs out
    Plan   Layer  Average paid     Hit  Used up  Median date  First in year
    Cover  Main             52  47.50%   10.00%       21 Jun             12

    From cheapest to dearest
    Cover     costs least
    No cover  costs 12 a year more than Cover, and runs short no less often (too close to call)

    """
  expect_comparison(text, expected)
}

test "a close call is with the plan's rival, and not with the line above" with scenarios {
  text = `
    {"seed": 3, "years": 40, "insurer": {"opening_funds": 100, "yearly_income": 0},
     "perils": [{"name": "Fire", "per_year": 0.3, "size": {"kind": "fixed", "value": 150},
                 "delay_days": {"kind": "fixed", "value": 0}}],
     "plans": [{"name": "No cover", "layers": []},
               {"name": "Prompt", "layers": [{"name": "Main", "attachment": 0, "limit": 150,
                 "premium": 70, "reinstatement_percents": [0, 0, 0]}]},
               {"name": "Slow", "layers": [{"name": "Main", "attachment": 0, "limit": 150,
                 "premium": 80, "reinstatement_percents": [0, 0, 0], "recovery_days": 30}]},
               {"name": "Dear", "layers": [{"name": "Main", "attachment": 0, "limit": 150,
                 "premium": 90, "reinstatement_percents": [0, 0, 0]}]}]}
    `
  expected = """
    40 years from seed 3. Claims average 71 a year.

    Cost in an average year
    Plan      Premium  Reinstatements  Recovered  Net cost  Claims kept
    No cover        0               0          0         0           71
    Prompt         70               0         71        -1            0
    Slow           80               0         71         9            0
    Dear           90               0         71        19            0

    Lowest funds (they open at 100, and are short below 0)
    Plan      Runs short         95% range  By 31 Dec  Ends short  1 in 10  1 in 100  1 in 200  Worst  In year
    No cover      35.00%  22.13% to 50.49%     35.00%      35.00%     -200         -         -   -350       29
    Prompt         0.00%    0.00% to 8.76%      0.00%       0.00%       30         -         -     30        1
    Slow          35.00%  22.13% to 50.49%     35.00%       0.00%     -130         -         -   -130        2
    Dear           0.00%    0.00% to 8.76%      0.00%       0.00%       10         -         -     10        1

    When protection runs out
    Plan    Layer  Average paid     Hit  Used up  Median date  First in year
    Prompt  Main             71  35.00%    0.00%            -              -
    Slow    Main             71  35.00%    0.00%            -              -
    Dear    Main             71  35.00%    0.00%            -              -

    From cheapest to dearest
    Prompt    costs least
    No cover  costs 1 a year more than Prompt, and runs short no less often
    Slow      costs 10 a year more than Prompt, and runs short no less often
    Dear      costs 20 a year more than Prompt, and runs short no less often (too close to call)

    """
  expect_comparison(text, expected)
}

test "options replace the study's seed and number of years" with scenarios {
  with_study(small_study, () => {
    first = run_command("compare study.json --years 20").stdout
    expect first.starts_with("20 years from seed 5.")
    expect run_command("compare study.json --years 20 --seed 5").stdout == first
    other = run_command("compare study.json --years 20 --seed 6").stdout
    expect other.lines()[1..] != first.lines()[1..]
  })
}

test "a missing file, a bad study or a bad option exits with 2" with scenarios {
  with_study(small_study.replace("Bare", "Covered"), () => {
    expect run_command("compare x")
      == CommandResult { exit_code: 2, stderr: "stormyears: \"x\": no such file or folder\n" }
    expect run_command("compare study.json") == CommandResult {
      exit_code: 2,
      stderr: "stormyears: study.json: two plans have the same name\n",
    }

    expect run_command("compare study.json --years 0").stderr.contains("--years")
    expect run_command("").exit_code == 2
  })
}

test "a year that's too large to count exits with 1, and prints no figures" with scenarios {
  with_study(small_study.replace("12.34", "1e15"), () => {
    expect run_command("compare study.json") == CommandResult {
      exit_code: 1,
      stderr: "stormyears: year 1, Leak: the year's claims come to more than 1e15. "
        + "Lower its figures, or set a cap\n",
    }
  })
}

test "replay shows every plan, or the one that's named" with scenarios {
  with_study(small_study, () => {
    bare = run_command("replay study.json 7 --plan Bare").stdout
    covered = run_command("replay study.json 7 --plan Covered").stdout
    expect covered.starts_with("== Year 7 from seed 5, under Covered ==\n")
    expect run_command("replay study.json 7") == CommandResult { stdout: "{bare}\n{covered}" }
    expect run_command("replay study.json 7 --seed 6").stdout.starts_with("== Year 7 from seed 6")
    expect run_command("replay study.json 0").exit_code == 2
    expect run_command("replay study.json 7 --plan Other") == CommandResult {
      exit_code: 2,
      stderr: "stormyears: no plan is named Other. The study has Bare, Covered\n",
    }
  })
}

test "years lists each plan in each year" with scenarios {
  with_study(calm_study.replace("60}", "160}"), () => {
    expect run_command("years study.json --years 2").stdout.lines()[1..] == [
      "1,Dear,0.00,0.00,0.00,160.00,0.00,-59.00,1,305.00,1,0",
      "1,Bare,0.00,0.00,0.00,0.00,0.00,100.00,1,465.00,0,0",
      "2,Dear,0.00,0.00,0.00,160.00,0.00,-59.00,1,305.00,1,0",
      "2,Bare,0.00,0.00,0.00,0.00,0.00,100.00,1,465.00,0,0",
    ]
  })
}

data ClaimRow { amount: Money }
data YearRow { year: Int, claims: Money }
ClaimRow is csv.Csv
YearRow is csv.Csv

test "the claims that are listed are the ones that every plan faced" with scenarios {
  with_study(small_study, () => {
    listed = csv.decode<ClaimRow>(run_command("claims study.json 3 --seed 9").stdout, ',')
    total = listed.sum(row => row.amount)
    rows = csv.decode<YearRow>(run_command("years study.json --years 4 --seed 9").stdout, ',')
    expect total > 0 and rows.filter(row => row.year == 3).map(row => row.claims) == [total, total]
  })
}

test "a reader that goes away ends the tool with 141" with scenarios {
  with_study(small_study, () => {
    process = start_command("years study.json")
    process.close_output()
    expect process.wait_for_exit(1m) == 141
  })
}

test "a layer waits for its deductible, and replay shows what was deducted" with scenarios {
  text = `
    {"seed": 5, "years": 1, "insurer": {"opening_funds": 600, "yearly_income": 0},
     "perils": [
       {"name": "Gale", "per_year": 3, "season": {"from": "1 Mar", "to": "31 Aug"},
        "storm": {"claims": {"kind": "fixed", "value": 4},
        "hours": {"kind": "fixed", "value": 10}}, "size": {"kind": "fixed", "value": 45},
        "delay_days": {"kind": "uniform", "min": 0, "max": 90}},
       {"name": "Fire", "per_year": 1, "season": {"from": "1 Jan", "to": "20 Jan"},
        "size": {"kind": "fixed", "value": 80}, "delay_days": {"kind": "fixed", "value": 5}}],
     "plans": [
       {"name": "Run", "layers": [
         {"name": "Run", "attachment": 50, "limit": 100, "yearly_deductible": 190, "premium": 40,
          "share_percent": 80, "reinstatement_percents": [50], "recovery_days": 10},
         {"name": "Top", "attachment": 170, "limit": 100, "premium": 5}]}]}
    `
  expected = """
    == Year 1 from seed 5, under Run ==

    Date    Loss    Claims  Amount  Insurer keeps             Run    Top
    5 Jan   Fire         1   80.00          80.00               -      -
    17 Mar  Gale 1       4  180.00         170.00               -  10.00
    26 May  Gale 2       4  180.00         138.00           32.00  10.00
    15 Jul  Gale 3       4  180.00          90.00           80.00  10.00
    25 Jul  Gale 4       4  180.00         122.00  used up: 48.00  10.00
            Total       17  800.00         600.00          160.00  40.00

    Layer   Limit  Deducted    Used  Restored  Price  Used up on
    Run    100.00    190.00  200.00    100.00  20.00      25 Jul
    Top    100.00      0.00   40.00      0.00   0.00           -

    Opening funds    600.00
    Income             0.00
    Claims          -800.00
    Premium          -45.00
    Reinstatements   -20.00
    Recovered        200.00
    Closing funds    -65.00

    Funds are lowest on 6 Sep, at -66.00. They first run short on 3 Sep.

    Lowest funds in each month
    Jan  475.00       |####################################
    Feb  475.00       |####################################
    Mar  475.00       |####################################
    Apr  385.00       |#############################
    May  305.00       |#######################
    Jun  305.00       |#######################
    Jul  215.00       |################
    Aug   15.00       |##
    Sep  -66.00  !!!!!|
    Oct  -65.00  !!!!!|
    Nov  -65.00  !!!!!|
    Dec  -65.00  !!!!!|

    """
  expect_output(text, "replay study.json 1", expected)
}

test "layers for different perils stand side by side" with scenarios {
  text = `
    {"seed": 89, "years": 1, "insurer": {"opening_funds": 400, "yearly_income": 365},
     "perils": [
       {"name": "Gale", "per_year": 1, "storm": {"claims": {"kind": "fixed", "value": 3},
        "hours": {"kind": "fixed", "value": 10}}, "size": {"kind": "fixed", "value": 40},
        "delay_days": {"kind": "fixed", "value": 10}},
       {"name": "Fire", "per_year": 2, "size": {"kind": "fixed", "value": 90},
        "delay_days": {"kind": "fixed", "value": 10}},
       {"name": "Theft", "per_year": 1, "size": {"kind": "fixed", "value": 70},
        "delay_days": {"kind": "fixed", "value": 10}}],
     "plans": [
       {"name": "Side by side", "layers": [
         {"name": "Wind", "perils": ["Gale"], "attachment": 50, "limit": 100, "premium": 20},
         {"name": "Blaze", "perils": ["Fire"], "attachment": 20, "limit": 60, "premium": 15},
         {"name": "Both", "perils": ["Fire", "Gale"], "attachment": 150, "limit": 50, "premium": 5}]}]}
    `
  expected = """
    == Year 1 from seed 89, under Side by side ==

    Date    Loss          Claims  Amount  Insurer keeps   Wind           Blaze  Both
    22 Aug  Gale 1             3  120.00          50.00  70.00               -     -
    28 Aug  Fire               1   90.00          30.00      -  used up: 60.00     -
    15 Nov  Fire               1   90.00          90.00      -               -     -
            Other claims       1   70.00          70.00      -               -     -
            Total              6  370.00         240.00  70.00           60.00  0.00

    Layer   Limit   Used  Restored  Price  Used up on
    Wind   100.00  70.00      0.00   0.00           -
    Blaze   60.00  60.00      0.00   0.00      28 Aug
    Both    50.00   0.00      0.00   0.00           -

    Opening funds    400.00
    Income           365.00
    Claims          -370.00
    Premium          -40.00
    Reinstatements     0.00
    Recovered        130.00
    Closing funds    485.00

    Funds are lowest on 1 Jan, at 361.00. They never run short.

    Lowest funds in each month
    Jan  361.00  |#############################
    Feb  392.00  |################################
    Mar  420.00  |##################################
    Apr  451.00  |####################################
    May  481.00  |#######################################
    Jun  457.00  |#####################################
    Jul  472.00  |######################################
    Aug  503.00  |########################################
    Sep  460.00  |#####################################
    Oct  484.00  |#######################################
    Nov  449.00  |####################################
    Dec  455.00  |#####################################

    """
  expect_output(text, "replay study.json 1", expected)
}

test "a misspelled peril is refused by name" with scenarios {
  text = `
    {"insurer": {"opening_funds": 100, "yearly_income": 100},
     "perils": [
       {"name": "Hurricane", "per_year": 1, "size": {"kind": "fixed", "value": 10},
        "delay_days": {"kind": "fixed", "value": 0}},
       {"name": "Fire", "per_year": 1, "size": {"kind": "fixed", "value": 10},
        "delay_days": {"kind": "fixed", "value": 0}}],
     "plans": [
       {"name": "Typo", "layers": [
         {"name": "Cat", "perils": ["Fire", "Huricane"], "attachment": 5, "limit": 10,
          "premium": 1}]}]}
    `
  with_study(text, () => {
    expect run_command("compare study.json") == CommandResult {
      exit_code: 2,
      stderr: "stormyears: study.json: \"plans[0].layers[0].perils\": no peril is named Huricane\n",
    }
  })
}

test "a per-loss layer sees only what a per-claim layer leaves" with scenarios {
  text = `
    {"seed": 104, "years": 1, "insurer": {"opening_funds": 500, "yearly_income": 0},
     "perils": [
       {"name": "Gale", "per_year": 1, "season": {"from": "1 Feb", "to": "20 Feb"},
        "storm": {"claims": {"kind": "fixed", "value": 4},
        "hours": {"kind": "fixed", "value": 10}}, "size": {"kind": "fixed", "value": 100},
        "delay_days": {"kind": "uniform", "min": 0, "max": 150}},
       {"name": "Fire", "per_year": 2, "season": {"from": "1 Jan", "to": "20 Jan"},
        "size": {"kind": "fixed", "value": 170}, "delay_days": {"kind": "fixed", "value": 5}}],
     "plans": [
       {"name": "Programme", "layers": [
         {"name": "Cat", "attachment": 150, "limit": 300, "premium": 30},
         {"name": "Risk", "per_claim": true, "attachment": 40, "limit": 80, "premium": 16,
          "share_percent": 50, "reinstatement_percents": [0, 100], "recovery_days": 200}]}]}
    `
  expected = """
    == Year 1 from seed 104, under Programme ==

    Date    Loss    Claims  Amount  Insurer keeps     Cat            Risk
    8 Jan   Fire         1  170.00         130.00       -           40.00
    14 Feb  Gale 1       4  400.00         150.00  170.00  used up: 80.00
            Total        5  570.00         280.00  170.00          120.00

    Layer   Limit    Used  Restored  Price  Used up on
    Cat    300.00  170.00      0.00   0.00           -
    Risk    80.00  240.00    160.00  16.00      14 Feb

    Opening funds    500.00
    Income             0.00
    Claims          -570.00
    Premium          -46.00
    Reinstatements   -16.00
    Recovered        290.00
    Closing funds    158.00

    Funds are lowest on 11 Jul, at 54.00. They never run short.

    Lowest funds in each month
    Jan    284.00  |########################################
    Feb    284.00  |########################################
    Mar    184.00  |##########################
    Apr    114.00  |#################
    May    114.00  |#################
    Jun     84.00  |############
    Jul     54.00  |########
    Aug     94.00  |##############
    Sep     94.00  |##############
    Oct     94.00  |##############
    Nov     94.00  |##############
    Dec    114.00  |#################
    Later  114.00  |#################

    """
  expect_output(text, "replay study.json 1", expected)
}

test "claims take a per-claim layer's cover by their own dates" with scenarios {
  text = `
    {"seed": 149, "years": 1, "insurer": {"opening_funds": 700, "yearly_income": 0},
     "perils": [
       {"name": "Flood", "per_year": 1, "season": {"from": "1 Mar", "to": "5 Mar"},
        "storm": {"claims": {"kind": "fixed", "value": 4},
        "hours": {"kind": "fixed", "value": 480}}, "size": {"kind": "fixed", "value": 100},
        "delay_days": {"kind": "fixed", "value": 30}},
       {"name": "Fire", "per_year": 2, "season": {"from": "6 Mar", "to": "31 Mar"},
        "size": {"kind": "fixed", "value": 90}, "delay_days": {"kind": "fixed", "value": 0}}],
     "plans": [
       {"name": "Each claim", "hours_clause": 504, "layers": [
         {"name": "Risk", "per_claim": true, "attachment": 50, "limit": 50,
          "yearly_deductible": 10, "premium": 20, "reinstatement_percents": [0, 0]},
         {"name": "Single", "perils": ["Fire"], "attachment": 60, "limit": 100, "premium": 5}]}]}
    `
  expected = """
    == Year 1 from seed 149, under Each claim ==

    Date    Loss     Claims  Amount  Insurer keeps             Risk  Single
    5 Mar   Flood 1       4  400.00         290.00  used up: 110.00       -
    7 Mar   Fire          1   90.00          50.00            40.00       -
    17 Mar  Fire          1   90.00          60.00                -   30.00
            Total         6  580.00         400.00           150.00   30.00

    Layer    Limit  Deducted    Used  Restored  Price  Used up on
    Risk     50.00     10.00  150.00    100.00   0.00      15 Mar
    Single  100.00      0.00   30.00      0.00   0.00           -

    Opening funds    700.00
    Income             0.00
    Claims          -580.00
    Premium          -25.00
    Reinstatements     0.00
    Recovered        180.00
    Closing funds    275.00

    Funds are lowest on 21 Apr, at 275.00. They never run short.

    Lowest funds in each month
    Jan  675.00  |########################################
    Feb  675.00  |########################################
    Mar  565.00  |##################################
    Apr  275.00  |#################
    May  275.00  |#################
    Jun  275.00  |#################
    Jul  275.00  |#################
    Aug  275.00  |#################
    Sep  275.00  |#################
    Oct  275.00  |#################
    Nov  275.00  |#################
    Dec  275.00  |#################

    """
  expect_output(text, "replay study.json 1", expected)
}

// Its second plan combines named perils, per-claim layers and deductibles.
const programme_study = `
  {"seed": 7, "years": 200,
   "insurer": {"opening_funds": 2500, "yearly_income": 2400, "minimum_funds": 200},
   "perils": [
     {"name": "Gale", "per_year": 2.5, "swing": 0.5,
      "storm": {"claims": {"kind": "uniform", "min": 2, "max": 14},
      "hours": {"kind": "uniform", "min": 6, "max": 120}},
      "size": {"kind": "lognormal", "mean": 90, "sd": 120, "cap": 900},
      "delay_days": {"kind": "exponential", "mean": 40}},
     {"name": "Fire", "per_year": 2,
      "size": {"kind": "pareto", "min": 150, "shape": 1.6, "cap": 2500},
      "delay_days": {"kind": "uniform", "min": 20, "max": 200}},
     {"name": "Theft", "per_year": 8, "size": {"kind": "exponential", "mean": 40},
      "delay_days": {"kind": "fixed", "value": 10}}],
   "plans": [
     {"name": "Cat only", "layers": [
       {"name": "Cat", "attachment": 900, "limit": 1500, "premium": 220,
        "reinstatement_percents": [100], "recovery_days": 30}]},
     {"name": "Programme", "hours_clause": 96, "layers": [
       {"name": "Run", "perils": ["Gale"], "attachment": 200, "limit": 700,
        "yearly_deductible": 1000.5, "premium": 150, "share_percent": 90,
        "reinstatement_percents": [0], "recovery_days": 45},
       {"name": "Risk low", "per_claim": true, "perils": ["Fire", "Gale"], "attachment": 200,
        "limit": 300, "yearly_deductible": 100, "premium": 210, "share_percent": 66.67,
        "reinstatement_percents": [33.33, 100], "recovery_days": 20},
       {"name": "Cat", "per_claim": false, "attachment": 900, "limit": 1500, "premium": 150,
        "reinstatement_percents": [100], "recovery_days": 30},
       {"name": "Risk high", "per_claim": true, "perils": ["Fire"], "attachment": 500,
        "limit": 1000, "premium": 110, "recovery_days": 60}]}]}
  `

test "years lists a plan with every kind of layer" with scenarios {
  expected = """
    year,plan,claims,kept,recovered,premium,reinstatements,lowest_funds,lowest_day,closing_funds,runs_short,layers_used_up
    1,Cat only,2388.55,2279.24,109.31,220.00,16.03,1605.86,138,2384.73,0,0
    1,Programme,2388.55,1685.66,702.89,620.00,67.74,1205.86,138,2526.60,0,0
    2,Cat only,1658.20,1658.20,0.00,220.00,0.00,2286.57,1,3021.80,0,0
    2,Programme,1658.20,1536.17,122.03,620.00,42.70,1886.57,1,2701.13,0,0
    3,Cat only,3836.34,3758.36,77.98,220.00,11.43,910.21,505,910.21,0,0
    3,Programme,3836.34,2897.56,938.78,620.00,283.25,953.52,411,1099.19,0,0
    4,Cat only,2141.24,1592.06,549.18,220.00,80.54,1779.14,160,3007.40,0,0
    4,Programme,2141.24,1505.93,635.31,620.00,132.01,1438.76,160,2642.06,0,0
    5,Cat only,3514.83,2928.52,586.31,220.00,85.99,1307.15,418,1665.49,0,0
    5,Programme,3514.83,2691.80,823.03,620.00,153.95,1035.24,418,1434.25,0,0
    6,Cat only,1517.78,1517.78,0.00,220.00,0.00,2286.57,1,3162.22,0,0
    6,Programme,1517.78,1254.65,263.13,620.00,63.53,1886.57,1,2961.82,0,0
    7,Cat only,1869.33,1869.33,0.00,220.00,0.00,2286.57,1,2810.67,0,0
    7,Programme,1869.33,1327.01,542.32,620.00,90.34,1886.57,1,2862.65,0,0
    8,Cat only,1950.98,1613.39,337.59,220.00,49.51,1429.84,100,3017.10,0,0
    8,Programme,1950.98,1613.39,337.59,620.00,42.36,1052.23,100,2624.25,0,0

    """
  expect_output(programme_study.replace(`"years": 200`, `"years": 8`), "years study.json", expected)
}

test "compare sums up a plan with every kind of layer" with scenarios {
  expected = """
    200 years from seed 7. Claims average 2,615 a year.

    Cost in an average year
    Plan       Premium  Reinstatements  Recovered  Net cost  Claims kept
    Cat only       220              34        240        14        2,375
    Programme      620             109        651        78        1,964

    Lowest funds (they open at 2,500, and are short below 200)
    Plan       Runs short        95% range  By 31 Dec  Ends short  1 in 10  1 in 100  1 in 200   Worst  In year
    Cat only       10.00%  6.57% to 14.94%      8.00%       6.50%      146    -2,286    -2,511  -2,511       83
    Programme      10.00%  6.57% to 14.94%      8.00%       3.00%      138    -1,302    -1,452  -1,452       83

    When protection runs out
    Plan       Layer      Average paid     Hit  Used up  Median date  First in year
    Cat only   Cat                 240  51.00%    0.00%            -              -
    Programme  Run                 221  37.50%    6.50%        3 Nov             11
    Programme  Risk low            188  78.00%    5.00%        8 Oct             10
    Programme  Cat                 158  46.00%    0.00%            -              -
    Programme  Risk high            84  24.50%    3.50%       11 Sep             53

    From cheapest to dearest
    Cat only   costs least
    Programme  costs 64 a year more than Cat only, and runs short no less often (too close to call)

    """
  expect_output(programme_study, "compare study.json", expected)
}

test "an overlap is refused even with other layers between" with scenarios {
  text = `
    {"insurer": {"opening_funds": 100, "yearly_income": 100},
     "perils": [
       {"name": "Hurricane", "per_year": 1, "size": {"kind": "fixed", "value": 10},
        "delay_days": {"kind": "fixed", "value": 0}},
       {"name": "Fire", "per_year": 1, "size": {"kind": "fixed", "value": 10},
        "delay_days": {"kind": "fixed", "value": 0}}],
     "plans": [
       {"name": "Twice", "layers": [
         {"name": "A", "perils": ["Fire"], "attachment": 5, "limit": 10, "premium": 1},
         {"name": "B", "perils": ["Hurricane"], "attachment": 0, "limit": 5, "premium": 1},
         {"name": "C", "per_claim": true, "attachment": 0, "limit": 5, "premium": 1},
         {"name": "D", "attachment": 14.99, "limit": 10, "premium": 1}]}]}
    `
  with_study(text, () => {
    refused = run_command("compare study.json")
    expect refused.exit_code == 2 and refused.stdout == ""
    expect refused.stderr.contains("each layer must attach at or above")
  })

  with_study(text.replace("14.99", "15"), () => {
    expect run_command("compare study.json").exit_code == 0
  })
}

test "a deadline keeps a year from running short while it waits" with scenarios {
  text = `
    {"seed": 60, "years": 1, "insurer": {"opening_funds": 500, "yearly_income": 0},
     "perils": [
       {"name": "Fire", "per_year": 2, "size": {"kind": "fixed", "value": 400},
        "delay_days": {"kind": "fixed", "value": 10}}],
     "plans": [
       {"name": "Waits", "layers": [
         {"name": "Cat", "attachment": 50, "limit": 1000, "premium": 0, "recovery_days": 60}]},
       {"name": "Deadline", "layers": [
         {"name": "Cat", "attachment": 50, "limit": 1000, "premium": 0, "recovery_days": 60,
          "settle_within_days": 20}]}]}
    `
  expected = """
    == Year 1 from seed 60, under Waits ==

    Date   Loss   Claims  Amount  Insurer keeps     Cat
    2 Apr  Fire        1  400.00          50.00  350.00
    9 May  Fire        1  400.00          50.00  350.00
           Total       2  800.00         100.00  700.00

    Layer     Limit    Used  Restored  Price  Used up on
    Cat    1,000.00  700.00      0.00   0.00           -

    Opening funds    500.00
    Income             0.00
    Claims          -800.00
    Premium            0.00
    Reinstatements     0.00
    Recovered        700.00
    Closing funds    400.00

    Funds are lowest on 19 May, at -300.00. They first run short on 19 May.

    Lowest funds in each month
    Jan   500.00                 |#########################
    Feb   500.00                 |#########################
    Mar   500.00                 |#########################
    Apr   100.00                 |#####
    May  -300.00  !!!!!!!!!!!!!!!|
    Jun  -300.00  !!!!!!!!!!!!!!!|
    Jul    50.00                 |###
    Aug   400.00                 |####################
    Sep   400.00                 |####################
    Oct   400.00                 |####################
    Nov   400.00                 |####################
    Dec   400.00                 |####################

    == Year 1 from seed 60, under Deadline ==

    Date   Loss   Claims  Amount  Insurer keeps     Cat
    2 Apr  Fire        1  400.00          50.00  350.00
    9 May  Fire        1  400.00          50.00  350.00
           Total       2  800.00         100.00  700.00

    Layer     Limit    Used  Restored  Price  Used up on
    Cat    1,000.00  700.00      0.00   0.00           -

    Opening funds    500.00
    Income             0.00
    Claims          -800.00
    Premium            0.00
    Reinstatements     0.00
    Recovered        700.00
    Closing funds    400.00

    Funds are lowest on 19 May, at 50.00. They never run short.

    Lowest funds in each month
    Jan  500.00  |########################################
    Feb  500.00  |########################################
    Mar  500.00  |########################################
    Apr  100.00  |########
    May   50.00  |####
    Jun  400.00  |################################
    Jul  400.00  |################################
    Aug  400.00  |################################
    Sep  400.00  |################################
    Oct  400.00  |################################
    Nov  400.00  |################################
    Dec  400.00  |################################

    """
  expect_output(text, "replay study.json 1", expected)
}

test "each of a storm's losses has its own deadline" with scenarios {
  text = `
    {"seed": 430, "years": 1, "insurer": {"opening_funds": 300, "yearly_income": 0},
     "perils": [
       {"name": "Gale", "per_year": 1, "season": {"from": "10 Mar", "to": "25 Mar"},
        "storm": {"claims": {"kind": "fixed", "value": 4}, "hours": {"kind": "fixed", "value": 200}},
        "size": {"kind": "fixed", "value": 100},
        "delay_days": {"kind": "uniform", "min": 0, "max": 35}}],
     "plans": [
       {"name": "Deadline", "layers": [
         {"name": "Cat", "attachment": 40, "limit": 200, "premium": 20,
          "reinstatement_percents": [100], "recovery_days": 30, "settle_within_days": 40}]}]}
    `
  expected = """
    == Year 1 from seed 430, under Deadline ==

    Date    Loss    Claims  Amount  Insurer keeps     Cat
    19 Mar  Gale 1       2  200.00          40.00  160.00
    23 Mar  Gale 1       2  200.00          40.00  160.00
            Total        4  400.00          80.00  320.00

    Layer   Limit    Used  Restored  Price  Used up on
    Cat    200.00  320.00    200.00  20.00           -

    Opening funds    300.00
    Income             0.00
    Claims          -400.00
    Premium          -20.00
    Reinstatements   -20.00
    Recovered        320.00
    Closing funds    180.00

    Funds are lowest on 19 Apr, at -120.00. They first run short on 11 Apr.

    Lowest funds in each month
    Jan   280.00              |############################
    Feb   280.00              |############################
    Mar   180.00              |##################
    Apr  -120.00  !!!!!!!!!!!!|
    May    80.00              |########
    Jun   180.00              |##################
    Jul   180.00              |##################
    Aug   180.00              |##################
    Sep   180.00              |##################
    Oct   180.00              |##################
    Nov   180.00              |##################
    Dec   180.00              |##################

    """
  expect_output(text, "replay study.json 1", expected)
}

test "a per-claim layer's deadline counts from each claim, and moves no other layer's recovery"
    with scenarios {
  text = `
    {"seed": 32, "years": 1, "insurer": {"opening_funds": 300, "yearly_income": 0},
     "perils": [
       {"name": "Flood", "per_year": 1, "season": {"from": "15 May", "to": "15 May"},
        "storm": {"claims": {"kind": "fixed", "value": 3}, "hours": {"kind": "fixed", "value": 700}},
        "size": {"kind": "fixed", "value": 200}, "delay_days": {"kind": "fixed", "value": 2}}],
     "plans": [
       {"name": "Both", "hours_clause": 720, "layers": [
         {"name": "Risk", "per_claim": true, "attachment": 100, "limit": 100, "premium": 0,
          "reinstatement_percents": [0, 0], "recovery_days": 90, "settle_within_days": 5},
         {"name": "Cat", "attachment": 150, "limit": 500, "premium": 0, "recovery_days": 60}]}]}
    `
  expected = """
    == Year 1 from seed 32, under Both ==

    Date    Loss     Claims  Amount  Insurer keeps             Risk     Cat
    17 May  Flood 1       3  600.00         150.00  used up: 300.00  150.00
            Total         3  600.00         150.00           300.00  150.00

    Layer   Limit    Used  Restored  Price  Used up on
    Risk   100.00  300.00    200.00   0.00       5 Jun
    Cat    500.00  150.00      0.00   0.00           -

    Opening funds    300.00
    Income             0.00
    Claims          -600.00
    Premium            0.00
    Reinstatements     0.00
    Recovered        450.00
    Closing funds    150.00

    Funds are lowest on 7 Jun, at -100.00. They first run short on 7 Jun.

    Lowest funds in each month
    Jan   300.00            |##############################
    Feb   300.00            |##############################
    Mar   300.00            |##############################
    Apr   300.00            |##############################
    May     0.00            |
    Jun  -100.00  !!!!!!!!!!|
    Jul     0.00            |
    Aug    50.00            |#####
    Sep   150.00            |###############
    Oct   150.00            |###############
    Nov   150.00            |###############
    Dec   150.00            |###############

    """
  expect_output(text, "replay study.json 1", expected)
}

test "a deadline may fall on 31 December, or after it" with scenarios {
  text = `
    {"seed": 3, "years": 1, "insurer": {"opening_funds": 1000, "yearly_income": 0},
     "perils": [
       {"name": "Fire", "per_year": 1, "season": {"from": "1 Dec", "to": "1 Dec"},
        "size": {"kind": "fixed", "value": 600}, "delay_days": {"kind": "fixed", "value": 7}}],
     "plans": [
       {"name": "Day 30", "layers": [
         {"name": "Cat", "attachment": 100, "limit": 900, "premium": 10, "recovery_days": 90,
          "settle_within_days": 30}]},
       {"name": "Day 31", "layers": [
         {"name": "Cat", "attachment": 100, "limit": 900, "premium": 10, "recovery_days": 90,
          "settle_within_days": 31}]}]}
    `
  expected = """
    == Year 1 from seed 3, under Day 30 ==

    Date   Loss   Claims  Amount  Insurer keeps     Cat
    1 Dec  Fire        1  600.00         100.00  500.00
           Total       1  600.00         100.00  500.00

    Layer   Limit    Used  Restored  Price  Used up on
    Cat    900.00  500.00      0.00   0.00           -

    Opening funds   1,000.00
    Income              0.00
    Claims           -600.00
    Premium           -10.00
    Reinstatements      0.00
    Recovered         500.00
    Closing funds     890.00

    Funds are lowest on 8 Dec, at 390.00. They never run short.

    Lowest funds in each month
    Jan  990.00  |########################################
    Feb  990.00  |########################################
    Mar  990.00  |########################################
    Apr  990.00  |########################################
    May  990.00  |########################################
    Jun  990.00  |########################################
    Jul  990.00  |########################################
    Aug  990.00  |########################################
    Sep  990.00  |########################################
    Oct  990.00  |########################################
    Nov  990.00  |########################################
    Dec  390.00  |################

    == Year 1 from seed 3, under Day 31 ==

    Date   Loss   Claims  Amount  Insurer keeps     Cat
    1 Dec  Fire        1  600.00         100.00  500.00
           Total       1  600.00         100.00  500.00

    Layer   Limit    Used  Restored  Price  Used up on
    Cat    900.00  500.00      0.00   0.00           -

    Opening funds   1,000.00
    Income              0.00
    Claims           -600.00
    Premium           -10.00
    Reinstatements      0.00
    Recovered         500.00
    Closing funds     890.00

    Funds are lowest on 8 Dec, at 390.00. They never run short.

    Lowest funds in each month
    Jan    990.00  |########################################
    Feb    990.00  |########################################
    Mar    990.00  |########################################
    Apr    990.00  |########################################
    May    990.00  |########################################
    Jun    990.00  |########################################
    Jul    990.00  |########################################
    Aug    990.00  |########################################
    Sep    990.00  |########################################
    Oct    990.00  |########################################
    Nov    990.00  |########################################
    Dec    390.00  |################
    Later  890.00  |####################################

    """
  expect_output(text, "replay study.json 1", expected)
}

test "years shows that a deadline changes only when money moves" with scenarios {
  text = `
    {"seed": 1714, "years": 3, "insurer": {"opening_funds": 400, "yearly_income": 365},
     "perils": [
       {"name": "Fire", "per_year": 3, "size": {"kind": "fixed", "value": 300},
        "delay_days": {"kind": "fixed", "value": 0}}],
     "plans": [
       {"name": "Waits", "layers": [
         {"name": "Cat", "attachment": 50, "limit": 200, "premium": 30, "share_percent": 75,
          "yearly_deductible": 120, "reinstatement_percents": [100], "recovery_days": 45}]},
       {"name": "Day 0", "layers": [
         {"name": "Cat", "attachment": 50, "limit": 200, "premium": 30, "share_percent": 75,
          "yearly_deductible": 120, "reinstatement_percents": [100], "recovery_days": 45,
          "settle_within_days": 0}]},
       {"name": "Day 45", "layers": [
         {"name": "Cat", "attachment": 50, "limit": 200, "premium": 30, "share_percent": 75,
          "yearly_deductible": 120, "reinstatement_percents": [100], "recovery_days": 45,
          "settle_within_days": 45}]}]}
    `
  expected = """
    year,plan,claims,kept,recovered,premium,reinstatements,lowest_funds,lowest_day,closing_funds,runs_short,layers_used_up
    1,Waits,300.00,240.00,60.00,30.00,12.00,175.00,105,483.00,0,0
    1,Day 0,300.00,240.00,60.00,30.00,12.00,223.00,105,483.00,0,0
    1,Day 45,300.00,240.00,60.00,30.00,12.00,175.00,105,483.00,0,0
    2,Waits,600.00,390.00,210.00,30.00,30.00,-29.00,153,315.00,1,0
    2,Day 0,600.00,390.00,210.00,30.00,30.00,103.00,153,315.00,0,0
    2,Day 45,600.00,390.00,210.00,30.00,30.00,-29.00,153,315.00,1,0
    3,Waits,900.00,600.00,300.00,30.00,30.00,-137.00,93,105.00,1,1
    3,Day 0,900.00,600.00,300.00,30.00,30.00,43.00,93,105.00,0,1
    3,Day 45,900.00,600.00,300.00,30.00,30.00,-137.00,93,105.00,1,1

    """
  expect_output(text, "years study.json", expected)
}

test "compare counts the short years that a deadline saves" with scenarios {
  text = `
    {"seed": 1, "years": 20, "insurer": {"opening_funds": 700, "yearly_income": 365},
     "perils": [
       {"name": "Fire", "per_year": 4, "size": {"kind": "fixed", "value": 500},
        "delay_days": {"kind": "fixed", "value": 5}}],
     "plans": [
       {"name": "Waits", "layers": [
         {"name": "Cat", "attachment": 100, "limit": 400, "premium": 50,
          "reinstatement_percents": [0, 0, 0, 0, 0, 0, 0, 0, 0], "recovery_days": 90}]},
       {"name": "Deadline", "layers": [
         {"name": "Cat", "attachment": 100, "limit": 400, "premium": 50,
          "reinstatement_percents": [0, 0, 0, 0, 0, 0, 0, 0, 0], "recovery_days": 90,
          "settle_within_days": 10}]}]}
    `
  expected = """
    20 years from seed 1. Claims average 1,800 a year.

    Cost in an average year
    Plan      Premium  Reinstatements  Recovered  Net cost  Claims kept
    Waits          50               0      1,440    -1,390          360
    Deadline       50               0      1,440    -1,390          360

    Lowest funds (they open at 700, and are short below 0)
    Plan      Runs short         95% range  By 31 Dec  Ends short  1 in 10  1 in 100  1 in 200   Worst  In year
    Waits         80.00%  58.40% to 91.93%     80.00%       0.00%   -1,228         -         -  -1,415       12
    Deadline      25.00%  11.19% to 46.87%     25.00%       0.00%     -407         -         -    -460       12

    When protection runs out
    Plan      Layer  Average paid      Hit  Used up  Median date  First in year
    Waits     Cat           1,440  100.00%    0.00%            -              -
    Deadline  Cat           1,440  100.00%    0.00%            -              -

    From cheapest to dearest
    Deadline  costs least
    Waits     costs 0 a year more than Deadline, and runs short no less often

    """
  expect_output(text, "compare study.json", expected)
}

test "a bad deadline exits with 2, and names the field" with scenarios {
  text = `
    {"years": 1, "insurer": {"opening_funds": 100, "yearly_income": 0},
     "perils": [
       {"name": "Fire", "per_year": 1, "size": {"kind": "fixed", "value": 50},
        "delay_days": {"kind": "fixed", "value": 0}}],
     "plans": [
       {"name": "Plan", "layers": [
         {"name": "Cat", "attachment": 10, "limit": 40, "premium": 5, "settle_within_days": -1}]}]}
    `
  with_study(text.replace("-1", each("-1", "1.5", "null")), () => {
    refused = run_command("compare study.json")
    expect refused.exit_code == 2 and refused.stdout == ""
    expect refused.stderr.contains("settle_within_days")
  })
}

test "a Pareto's cap below its min is refused" with scenarios {
  text = `
    {"seed": 1, "years": 1, "insurer": {"opening_funds": 1000, "yearly_income": 730},
     "perils": [
       {"name": "Large fire", "per_year": 3,
        "size": {"kind": "pareto", "min": 500000, "shape": 1.6, "cap": 15},
        "delay_days": {"kind": "fixed", "value": 10}}],
     "plans": [{"name": "Bare", "layers": []}]}
    `
  with_study(text, () => {
    expect run_command("compare study.json") == CommandResult {
      exit_code: 2,
      stderr: "stormyears: study.json: \"perils[0].size\": cap is below min\n",
    }
  })
}

test "such a cap is refused even in a peril that never happens" with scenarios {
  text = `
    {"seed": 1, "years": 1, "insurer": {"opening_funds": 1000, "yearly_income": 730},
     "perils": [
       {"name": "Gale", "per_year": 0, "size": {"kind": "fixed", "value": 10},
        "delay_days": {"kind": "fixed", "value": 10},
        "storm": {"claims": {"kind": "pareto", "min": 100, "shape": 1.4, "cap": 99.99},
                  "hours": {"kind": "fixed", "value": 12}}}],
     "plans": [{"name": "Bare", "layers": []}]}
    `
  with_study(text, () => {
    expect run_command("claims study.json 1") == CommandResult {
      exit_code: 2,
      stderr: "stormyears: study.json: \"perils[0].storm.claims\": cap is below min\n",
    }
  })
}

test "a cap may equal a Pareto's min, or be below another curve's mean" with scenarios {
  text = `
    {"seed": 1, "years": 4, "insurer": {"opening_funds": 1000, "yearly_income": 730},
     "perils": [
       {"name": "Fire", "per_year": 2,
        "size": {"kind": "pareto", "min": 300, "shape": 1.6, "cap": 300},
        "delay_days": {"kind": "fixed", "value": 10}},
       {"name": "Theft", "per_year": 3,
        "size": {"kind": "lognormal", "mean": 200, "sd": 50, "cap": 40},
        "delay_days": {"kind": "exponential", "mean": 30, "cap": 5}}],
     "plans": [
       {"name": "Cover", "layers": [
         {"name": "First", "attachment": 100, "limit": 150, "premium": 60,
          "reinstatement_percents": [100], "recovery_days": 30}]}]}
    `
  expected = """
    year,plan,claims,kept,recovered,premium,reinstatements,lowest_funds,lowest_day,closing_funds,runs_short,layers_used_up
    1,Cover,680.00,380.00,300.00,60.00,60.00,942.00,1,1230.00,0,1
    2,Cover,680.00,380.00,300.00,60.00,60.00,874.00,262,1230.00,0,1
    3,Cover,680.00,380.00,300.00,60.00,60.00,926.00,333,1230.00,0,1
    4,Cover,600.00,300.00,300.00,60.00,60.00,726.00,43,1310.00,0,1

    """
  expect_output(text, "years study.json", expected)
}

test "a name that ends in a right-to-left mark is told that it has one" with scenarios {
  with_study(small_study.replace("Leak", `\u05e1\u05e2\u05e8\u05d4\u200f`), () => {
    expect run_command("compare study.json") == CommandResult {
      exit_code: 2,
      stderr: "stormyears: study.json: \"perils[1].name\": has an invisible or control character\n",
    }
  })
}

// The year has storms named Gale 1 and Gale 2, and none named Gale 3.
const lookalike_study = `
  {"seed": 12, "years": 1, "insurer": {"opening_funds": 1000, "yearly_income": 730},
   "perils": [
     {"name": "Gale", "per_year": 1.5, "size": {"kind": "fixed", "value": 100},
      "delay_days": {"kind": "fixed", "value": 10},
      "storm": {"claims": {"kind": "fixed", "value": 3}, "hours": {"kind": "fixed", "value": 6}}},
     {"name": "Gale 1", "per_year": 1, "size": {"kind": "fixed", "value": 250},
      "delay_days": {"kind": "fixed", "value": 10}},
     {"name": "Gale 3", "per_year": 1, "size": {"kind": "fixed", "value": 180},
      "delay_days": {"kind": "fixed", "value": 10}}],
   "plans": [
     {"name": "Cover", "layers": [
       {"name": "First", "attachment": 150, "limit": 200, "premium": 40,
        "reinstatement_percents": [100], "recovery_days": 30}]}]}
  `

test "replay marks an unrelated claim that has the name of one of the year's storms"
    with scenarios {
  expected = """
    == Year 1 from seed 12, under Cover ==

    Date    Loss                Claims    Amount  Insurer keeps           First
    1 Jul   Gale 1                   3    300.00         150.00          150.00
    4 Jul   Gale 2                   3    300.00         150.00          150.00
    12 Dec  Gale 3                   1    180.00         150.00           30.00
    27 Dec  Gale 1 (unrelated)       1    250.00         180.00  used up: 70.00
            Total                    8  1,030.00         630.00          400.00

    Layer   Limit    Used  Restored  Price  Used up on
    First  200.00  400.00    200.00  40.00      27 Dec

    Opening funds    1,000.00
    Income             730.00
    Claims          -1,030.00
    Premium            -40.00
    Reinstatements     -40.00
    Recovered          400.00
    Closing funds    1,020.00

    Funds are lowest on 14 Jul, at 750.00. They never run short.

    Lowest funds in each month
    Jan      962.00  |###############################
    Feb    1,024.00  |#################################
    Mar    1,080.00  |###################################
    Apr    1,142.00  |#####################################
    May    1,202.00  |#######################################
    Jun    1,264.00  |########################################
    Jul      750.00  |########################
    Aug      786.00  |#########################
    Sep    1,108.00  |####################################
    Oct    1,168.00  |#####################################
    Nov    1,230.00  |#######################################
    Dec    1,152.00  |#####################################
    Later    920.00  |##############################

    """
  expect_output(lookalike_study, "replay study.json 1", expected)
}

test "claims gives such a claim's kind, and leaves its name alone" with scenarios {
  expected = """
    source,kind,day,time,amount,paid_day
    Gale 1,storm,182,15:14,100.00,192
    Gale 1,storm,182,15:53,100.00,192
    Gale 1,storm,182,18:06,100.00,192
    Gale 2,storm,185,04:17,100.00,195
    Gale 2,storm,185,04:30,100.00,195
    Gale 2,storm,185,05:23,100.00,195
    Gale 1,unrelated,361,07:33,250.00,371
    Gale 3,unrelated,346,06:13,180.00,356

    """
  expect_output(lookalike_study, "claims study.json 1", expected)
}

test "compare sums up a layer for each site, among claims that none of them covers" with scenarios {
  site = `
    {"name": "Site X", "per_year": 0.4, "size": {"kind": "uniform", "min": 100, "max": 900},
     "delay_days": {"kind": "fixed", "value": 40}}
    `
  cover = `
    "name": "Site X", "attachment": 100, "limit": 300, "premium": 20, "perils": ["Site X"],
    "per_claim": true
    `
  shared = "\{{cover}, \"share_percent\": 80, \"recovery_days\": 30}"
  restored = "\{{cover}, \"reinstatement_percents\": [50], \"yearly_deductible\": 50}"
  text = `
    {"seed": 3, "years": 12, "insurer": {"opening_funds": 700, "yearly_income": 1500},
     "perils": [
       {"name": "Everyday", "per_year": 20, "size": {"kind": "uniform", "min": 1, "max": 60},
        "delay_days": {"kind": "fixed", "value": 10}},
       SITES, UNUSED],
     "plans": [{"name": "Plain", "layers": [ANY]},
               {"name": "Sites", "layers": [SHARED, ANY, RESTORED]}]}
    `
    .replace("SITES", for_each_name(site, "A B C D E F G"))
    .replace("UNUSED", for_each_name(site.replace("0.4", "0"), "H"))
    .replace("SHARED", for_each_name(shared, "A B C D"))
    .replace("RESTORED", for_each_name(restored, "E F G H"))
    .replace(
      "ANY",
      `{"name": "Any", "attachment": 250, "limit": 400, "premium": 50, "recovery_days": 20}`,
    )
  expected = """
    12 years from seed 3. Claims average 2,020 a year.

    Cost in an average year
    Plan   Premium  Reinstatements  Recovered  Net cost  Claims kept
    Plain       50               0        345      -295        1,675
    Sites      210               7        715      -498        1,305

    Lowest funds (they open at 700, and are short below 0)
    Plan   Runs short         95% range  By 31 Dec  Ends short  1 in 10  1 in 100  1 in 200   Worst  In year
    Plain      33.33%  13.81% to 60.94%     25.00%      25.00%   -1,839         -         -  -1,839        2
    Sites      25.00%   8.89% to 53.23%     25.00%      16.67%   -1,082         -         -  -1,082        2

    When protection runs out
    Plan   Layer   Average paid     Hit  Used up  Median date  First in year
    Plain  Any              345  91.67%   66.67%       13 Aug              1
    Sites  Site A            29  16.67%    8.33%       13 Aug              7
    Sites  Site B            80  33.33%   33.33%       19 Jul              1
    Sites  Site C            97  58.33%   16.67%        6 Nov              6
    Sites  Site D            73  41.67%   25.00%        4 Nov              2
    Sites  Any              213  83.33%   25.00%       17 Sep              2
    Sites  Site E            57  33.33%    0.00%            -              -
    Sites  Site F           100  41.67%    0.00%            -              -
    Sites  Site G            66  33.33%    0.00%            -              -
    Sites  Site H             0   0.00%    0.00%            -              -

    From cheapest to dearest
    Sites  costs least
    Plain  costs 203 a year more than Sites, and runs short no less often (too close to call)

    """
  expect_comparison(text, expected)
}

// Makes a JSON list's items, with each of the words in place of X.
fn for_each_name(item: Str, names: Str) -> Text {
  names.words().map(name => item.replace("X", name)).join(", ")
}

test "years lists layers that name many scenarios, in any order" with scenarios {
  storm = `
    "delay_days": {"kind": "fixed", "value": 10},
    "storm": {"claims": {"kind": "fixed", "value": 6}, "hours": {"kind": "fixed", "value": 100}}
    `
  scenario = `
    {"name": "Scenario X", "per_year": 0.15,
     "size": {"kind": "uniform", "min": 20, "max": 200}, STORM}
    `
  layers = `
    {"name": "First", "attachment": 100, "limit": 200, "premium": 80, "perils": [ALL],
     "reinstatement_percents": [100], "recovery_days": 30},
    {"name": "Second", "attachment": 300, "limit": 400, "premium": 40, "perils": [MOST],
     "recovery_days": 30, "settle_within_days": 20}
    `
  numbers = "1 2 3 4 5 6 7 8 9 10 11 12"
  text = `
    {"seed": 5, "years": 4, "insurer": {"opening_funds": 1000, "yearly_income": 730},
     "perils": [SCENARIOS,
                {"name": "Gale", "per_year": 1, "size": {"kind": "fixed", "value": 90}, STORM}],
     "plans": [{"name": "24 hours", "hours_clause": 24, "layers": [LAYERS]},
               {"name": "96 hours", "hours_clause": 96, "layers": [LAYERS]}]}
    `
    .replace("SCENARIOS", for_each_name(scenario, numbers))
    .replace("STORM", storm)
    .replace("LAYERS", layers)
    .replace("ALL", for_each_name(`"Scenario X"`, numbers))
    .replace("MOST", for_each_name(`"Scenario X"`, "12 11 10 9 8 7 6 5 4"))
  expected = """
    year,plan,claims,kept,recovered,premium,reinstatements,lowest_funds,lowest_day,closing_funds,runs_short,layers_used_up
    1,24 hours,1154.62,628.29,526.33,120.00,80.00,515.67,181,901.71,0,1
    1,96 hours,1154.62,354.62,800.00,120.00,80.00,515.67,181,1175.38,0,2
    2,24 hours,2900.75,2100.75,800.00,120.00,80.00,-853.41,273,-570.75,1,2
    2,96 hours,2900.75,2100.75,800.00,120.00,80.00,-754.75,273,-570.75,1,2
    3,24 hours,2601.48,2121.19,480.29,120.00,80.00,-681.19,320,-591.19,1,1
    3,96 hours,2601.48,1801.48,800.00,120.00,80.00,-361.48,320,-271.48,1,2
    4,24 hours,1459.86,995.56,464.30,120.00,80.00,203.08,338,534.44,0,0
    4,96 hours,1459.86,799.26,660.60,120.00,80.00,362.74,341,730.74,0,1

    """
  expect_output(text, "years study.json", expected)
}

const fire_study = `
  {"seed": 1, "years": 2, "insurer": {"opening_funds": 300, "yearly_income": 365},
   "perils": [
     {"name": "Fire", "per_year": 3, "size": {"kind": "uniform", "min": 20, "max": 300},
      "delay_days": {"kind": "fixed", "value": 10}}],
   "plans": [
     {"name": "Bare", "layers": []},
     {"name": "With cover", "layers": [
       {"name": "Cat", "attachment": 100, "limit": 150, "premium": 40,
        "reinstatement_percents": [100], "recovery_days": 30}]}]}
  `

test "replay shows a year past the study's last, from another seed" with scenarios {
  expected = """
    == Year 7 from seed 9, under With cover ==

    Date    Loss          Claims  Amount  Insurer keeps     Cat
    15 Sep  Fire               1  144.79         100.00   44.79
    15 Nov  Fire               1  246.89         100.00  146.89
            Other claims       2   93.14          93.14       -
            Total              4  484.82         293.14  191.68

    Layer   Limit    Used  Restored  Price  Used up on
    Cat    150.00  191.68    150.00  40.00           -

    Opening funds    300.00
    Income           365.00
    Claims          -484.82
    Premium          -40.00
    Reinstatements   -40.00
    Recovered        191.68
    Closing funds    291.86

    Funds are lowest on 25 Nov, at 137.03. They never run short.

    Lowest funds in each month
    Jan  261.00  |############################
    Feb  292.00  |###############################
    Mar  285.64  |###############################
    Apr  312.64  |#################################
    May  313.86  |##################################
    Jun  318.86  |##################################
    Jul  348.86  |#####################################
    Aug  379.86  |########################################
    Sep  290.07  |###############################
    Oct  296.07  |################################
    Nov  137.03  |###############
    Dec  143.03  |################

    """
  expect_output(fire_study, `replay study.json 7 --plan "With cover" --seed 9`, expected)
}

test "replay refuses a plan that the study doesn't have" with scenarios {
  with_study(fire_study, () => {
    expect run_command("replay study.json 1 --plan Tower") == CommandResult {
      exit_code: 2,
      stderr: "stormyears: no plan is named Tower. The study has Bare, With cover\n",
    }
  })
}

test "replay shows a year with no claims that's short from the start" with scenarios {
  text = `
    {"seed": 1, "years": 1, "perils": [],
     "insurer": {"opening_funds": 0, "yearly_income": 365, "minimum_funds": 40},
     "plans": [{"name": "Bare", "layers": []}]}
    `
  expected = """
    == Year 1 from seed 1, under Bare ==

    Date  Loss   Claims  Amount  Insurer keeps
          Total       0    0.00           0.00

    Opening funds     0.00
    Income          365.00
    Claims            0.00
    Premium           0.00
    Reinstatements    0.00
    Recovered         0.00
    Closing funds   365.00

    Funds are lowest on 1 Jan, at 0.00. They're short from the start.

    Lowest funds in each month
    Jan    0.00  |!
    Feb   32.00  |!!!!
    Mar   60.00  |########
    Apr   91.00  |###########
    May  121.00  |###############
    Jun  152.00  |###################
    Jul  182.00  |######################
    Aug  213.00  |##########################
    Sep  244.00  |##############################
    Oct  274.00  |#################################
    Nov  305.00  |#####################################
    Dec  335.00  |########################################

    """
  expect_output(text, "replay study.json 1", expected)
}

test "a storm of 31 December is covered into the next year" with scenarios {
  text = `
    {"seed": 16, "years": 1, "insurer": {"opening_funds": 300, "yearly_income": 0},
     "perils": [
       {"name": "Gale", "per_year": 1, "season": {"from": "31 Dec", "to": "31 Dec"},
        "storm": {"claims": {"kind": "fixed", "value": 4}, "hours": {"kind": "fixed", "value": 120}},
        "size": {"kind": "fixed", "value": 100}, "delay_days": {"kind": "fixed", "value": 5}}],
     "plans": [
       {"name": "Cover", "hours_clause": 48, "layers": [
         {"name": "Cat", "attachment": 50, "limit": 120, "premium": 24,
          "reinstatement_percents": [50], "recovery_days": 20}]}]}
    `
  expected = """
    == Year 1 from seed 16, under Cover ==

    Date       Loss    Claims  Amount  Insurer keeps              Cat
    31 Dec     Gale 1       2  200.00          80.00           120.00
    3 Jan +1y  Gale 1       2  200.00          80.00  used up: 120.00
               Total        4  400.00         160.00           240.00

    Layer   Limit    Used  Restored  Price  Used up on
    Cat    120.00  240.00    120.00  12.00   3 Jan +1y

    Opening funds    300.00
    Income             0.00
    Claims          -400.00
    Premium          -24.00
    Reinstatements   -12.00
    Recovered        240.00
    Closing funds    104.00

    Funds are lowest on 8 Jan +1y, at -124.00. They first run short on 8 Jan +1y.

    Lowest funds in each month
    Jan     276.00               |############################
    Feb     276.00               |############################
    Mar     276.00               |############################
    Apr     276.00               |############################
    May     276.00               |############################
    Jun     276.00               |############################
    Jul     276.00               |############################
    Aug     276.00               |############################
    Sep     276.00               |############################
    Oct     276.00               |############################
    Nov     276.00               |############################
    Dec     276.00               |############################
    Later  -124.00  !!!!!!!!!!!!!|

    """
  expect_output(text, "replay study.json 1", expected)
}

// The deadline is 10 April, but the fire isn't paid until 20 April. So the theft of 15 April finds
// no money from the reinsurer.
test "a deadline is no advance" with scenarios {
  text = `
    {"seed": 12, "years": 1, "insurer": {"opening_funds": 0, "yearly_income": 365},
     "perils": [
       {"name": "Fire", "per_year": 1, "season": {"from": "1 Mar", "to": "1 Mar"},
        "size": {"kind": "fixed", "value": 100}, "delay_days": {"kind": "fixed", "value": 50}},
       {"name": "Theft", "per_year": 1, "season": {"from": "15 Apr", "to": "15 Apr"},
        "size": {"kind": "fixed", "value": 150}, "delay_days": {"kind": "fixed", "value": 0}}],
     "plans": [
       {"name": "Waits", "layers": [
         {"name": "Cat", "perils": ["Fire"], "attachment": 0, "limit": 100, "premium": 0,
          "recovery_days": 30}]},
       {"name": "Deadline", "layers": [
         {"name": "Cat", "perils": ["Fire"], "attachment": 0, "limit": 100, "premium": 0,
          "recovery_days": 30, "settle_within_days": 40}]}]}
    `
  expected = """
    year,plan,claims,kept,recovered,premium,reinstatements,lowest_funds,lowest_day,closing_funds,runs_short,layers_used_up
    1,Waits,250.00,150.00,100.00,0.00,0.00,-140.00,110,215.00,1,1
    1,Deadline,250.00,150.00,100.00,0.00,0.00,-45.00,105,215.00,1,1

    """
  expect_output(text, "years study.json", expected)
}

test "a deadline can make a year run short, if a reinstatement costs more than the recovery"
    with scenarios {
  text = `
    {"seed": 3, "years": 1, "insurer": {"opening_funds": 270, "yearly_income": 0},
     "perils": [
       {"name": "Fire", "per_year": 1, "season": {"from": "1 Mar", "to": "1 Mar"},
        "size": {"kind": "fixed", "value": 200}, "delay_days": {"kind": "fixed", "value": 0}}],
     "plans": [
       {"name": "Dear, slow", "layers": [
         {"name": "Low", "attachment": 0, "limit": 100, "premium": 60,
          "reinstatement_percents": [200], "recovery_days": 90},
         {"name": "High", "attachment": 100, "limit": 100, "premium": 0, "recovery_days": 30}]},
       {"name": "Dear, \"at once\"", "layers": [
         {"name": "Low", "attachment": 0, "limit": 100, "premium": 60,
          "reinstatement_percents": [200], "recovery_days": 90, "settle_within_days": 0},
         {"name": "High", "attachment": 100, "limit": 100, "premium": 0, "recovery_days": 30}]}]}
    `
  expected = """
    year,plan,claims,kept,recovered,premium,reinstatements,lowest_funds,lowest_day,closing_funds,runs_short,layers_used_up
    1,"Dear, slow",200.00,0.00,200.00,60.00,120.00,10.00,60,90.00,0,1
    1,"Dear, ""at once""",200.00,0.00,200.00,60.00,120.00,-10.00,60,90.00,1,1

    """
  expect_output(text, "years study.json", expected)
}

test "with 199 years, 1 in 100 is the worst year, and there's no 1 in 200" with scenarios {
  text = `
    {"seed": 1, "years": 5, "insurer": {"opening_funds": 300, "yearly_income": 365},
     "perils": [
       {"name": "Fire", "per_year": 3, "size": {"kind": "uniform", "min": 20, "max": 300},
        "delay_days": {"kind": "fixed", "value": 10}}],
     "plans": [{"name": "Bare", "layers": []}]}
    `
  expected = """
    199 years from seed 1. Claims average 468 a year.

    Cost in an average year
    Plan  Premium  Reinstatements  Recovered  Net cost  Claims kept
    Bare        0               0          0         0          468

    Lowest funds (they open at 300, and are short below 0)
    Plan  Runs short         95% range  By 31 Dec  Ends short  1 in 10  1 in 100  1 in 200  Worst  In year
    Bare      36.18%  29.82% to 43.06%     35.18%      24.12%     -338      -749         -   -749      147

    """
  expect_output(text, "compare study.json --years 199", expected)
}

test "a delay of more than 1e9 days exits with 1" with scenarios {
  text = `
    {"seed": 1, "years": 1, "insurer": {"opening_funds": 100, "yearly_income": 0},
     "perils": [
       {"name": "Fire", "per_year": 2, "size": {"kind": "fixed", "value": 10},
        "delay_days": {"kind": "fixed", "value": 1000000001}}],
     "plans": [{"name": "Bare", "layers": []}]}
    `
  with_study(text, () => {
    expect run_command("compare study.json") == CommandResult {
      exit_code: 1,
      stderr: "stormyears: year 1, Fire: a delay or a storm of more than 1e9 days. "
        + "Lower its figures, or set a cap\n",
    }
  })
}
