// What `compare` prints: its sections, the kinds of short, and close calls.
import server/scenarios { CommandResult, run_command }
import /src/main { expect_comparison, expect_output, with_study }
import /src/money { Money }
import /src/samples { calm_study }
import ./studies { field, fixed, insurer, layer, only_on, peril, plan, study_of, uniform }

test "compare prints every section" with scenarios {
  expected = """
    10 years from seed 1. Claims average 0 a year.

    Cost in an average year
    Plan  Premium  Reinstatements  Recovered  Net cost  Claims kept
    Dear       60               0          0        60            0
    Bare        0               0          0         0            0

    Lowest funds (they open at 100, and are short below 50)
    Plan  Runs short          95% range  By 31 Dec  Ends short  1 in 10  1 in 100  1 in 200  Worst  In year
    Dear     100.00%  72.25% to 100.00%    100.00%       0.00%       41         -         -     41        1
    Bare       0.00%    0.00% to 27.75%      0.00%       0.00%      100         -         -    100        1

    When protection runs out
    Plan  Layer  Average paid    Hit  Used up  Median date  First in year
    Dear  Cat               0  0.00%    0.00%            -              -

    From cheapest to dearest
    Bare  costs least
    Dear  costs 60 a year more than Bare, and runs short no less often

    """
  with_study(calm_study, () => {
    expect run_command("compare study.json") == CommandResult { stdout: expected }
  })
}

test "compare shows the minimum that years are judged by" with scenarios {
  with_study(calm_study.replace(": 100,", ": 15.7,").replace(": 50}", ": 15.9}"), () => {
    expect run_command("compare study.json").stdout
      .contains("(they open at 15.70, and are short below 15.90)")
  })
}

test "with 199 years, 1 in 100 is the worst year, and there's no 1 in 200" with scenarios {
  text = study_of(
    seed: 1,
    years: 5,
    insurer: insurer(opening_funds: 300, yearly_income: 365),
    perils: [peril("Fire", per_year: 3.0, size: uniform(20, 300), delay_days: 10)],
    plans: [plan("Bare", [])],
  )
  expected = """
    199 years from seed 1. Claims average 468 a year.

    Cost in an average year
    Plan  Premium  Reinstatements  Recovered  Net cost  Claims kept
    Bare        0               0          0         0          468

    Lowest funds (they open at 300, and are short below 0)
    Plan  Runs short         95% range  By 31 Dec  Ends short  1 in 10  1 in 100  1 in 200  Worst  In year
    Bare      36.18%  29.82% to 43.06%     35.18%      24.12%     -338      -749         -   -749      147

    """
  expect_output(text, "compare study.json --years 199", expected)
}

// A plan that pays the top of a fire of 150, up to four times a year.
fn cover(name: Str, above: Int, cost: Money, more: [Text] = []) -> Text {
  terms: List<Text> = [
    field("attachment", above),
    field("limit", 150 - above),
    field("premium", cost),
    `"reinstatement_percents": [0, 0, 0]`,
  ]

  plan(name, [layer("Main", terms + more)])
}

const month_later = `"recovery_days": 30`

// Every fire is on 31 December, and the reinsurer pays 30 days after the insurer.
fn year_end_study(delay_days: Int) -> Text {
  season = only_on("31 Dec")
  fire = peril("Fire", per_year: 0.5, size: fixed(150), delay_days: delay_days, more: [season])
  study_of(
    seed: 1,
    years: 10,
    insurer: insurer(opening_funds: 100, yearly_income: 0),
    perils: [fire],
    plans: [plan("No cover", []), cover("Cover", above: 20, cost: 70, more: [month_later])],
  )
}

test "a claim that's paid on 31 December is short by then" with scenarios {
  expected = """
    10 years from seed 1. Claims average 45 a year.

    Cost in an average year
    Plan      Premium  Reinstatements  Recovered  Net cost  Claims kept
    No cover        0               0          0         0           45
    Cover          70               0         39        31            6

    Lowest funds (they open at 100, and are short below 0)
    Plan      Runs short         95% range  By 31 Dec  Ends short  1 in 10  1 in 100  1 in 200  Worst  In year
    No cover      30.00%  10.78% to 60.32%     30.00%      30.00%      -50         -         -    -50        4
    Cover         30.00%  10.78% to 60.32%     30.00%       0.00%     -120         -         -   -120        4

    When protection runs out
    Plan   Layer  Average paid     Hit  Used up  Median date  First in year
    Cover  Main             39  30.00%    0.00%            -              -

    From cheapest to dearest
    No cover  costs least
    Cover     costs 31 a year more than No cover, and runs short no less often (too close to call)

    """
  expect_comparison(year_end_study(0), expected)
}

test "a claim that's paid on the next 1 January isn't short by 31 December" with scenarios {
  expected = """
    10 years from seed 1. Claims average 45 a year.

    Cost in an average year
    Plan      Premium  Reinstatements  Recovered  Net cost  Claims kept
    No cover        0               0          0         0           45
    Cover          70               0         39        31            6

    Lowest funds (they open at 100, and are short below 0)
    Plan      Runs short         95% range  By 31 Dec  Ends short  1 in 10  1 in 100  1 in 200  Worst  In year
    No cover      30.00%  10.78% to 60.32%      0.00%      30.00%      -50         -         -    -50        4
    Cover         30.00%  10.78% to 60.32%      0.00%       0.00%     -120         -         -   -120        4

    When protection runs out
    Plan   Layer  Average paid     Hit  Used up  Median date  First in year
    Cover  Main             39  30.00%    0.00%            -              -

    From cheapest to dearest
    No cover  costs least
    Cover     costs 31 a year more than No cover, and runs short no less often (too close to call)

    """
  expect_comparison(year_end_study(1), expected)
}

test "a year that closes exactly at the minimum doesn't end short" with scenarios {
  text = study_of(
    seed: 1,
    years: 1,
    insurer: insurer(opening_funds: 10, yearly_income: 365, more: [`"minimum_funds": 300.5`]),
    perils: [],
    plans: [cover("Exact", above: 20, cost: 74.5), cover("Cent more", above: 20, cost: 74.51)],
  )
  expected = """
    1 year from seed 1. Claims average 0 a year.

    Cost in an average year
    Plan       Premium  Reinstatements  Recovered  Net cost  Claims kept
    Exact           74               0          0        74            0
    Cent more       75               0          0        75            0

    Lowest funds (they open at 10.00, and are short below 300.50)
    Plan       Runs short          95% range  By 31 Dec  Ends short  1 in 10  1 in 100  1 in 200   Worst  In year
    Exact         100.00%  20.65% to 100.00%    100.00%       0.00%        -         -         -  -63.50        1
    Cent more     100.00%  20.65% to 100.00%    100.00%     100.00%        -         -         -  -63.51        1

    When protection runs out
    Plan       Layer  Average paid    Hit  Used up  Median date  First in year
    Exact      Main              0  0.00%    0.00%            -              -
    Cent more  Main              0  0.00%    0.00%            -              -

    From cheapest to dearest
    Exact      costs least
    Cent more  costs 0 a year more than Exact, and runs short no less often (too close to call)

    """
  expect_comparison(text, expected)
}

fn fires(per_year: F64) -> Text { peril("Fire", per_year, size: fixed(150), delay_days: 0) }

// Sets these plans against having no cover, with which any fire leaves the insurer short.
fn against_no_cover(seed: Int, years: Int, perils: [Text], plans: [Text]) -> Text {
  study_of(
    seed,
    years,
    insurer(opening_funds: 100, yearly_income: 0),
    perils,
    [plan("No cover", [])] + plans,
  )
}

fn rare_fire_study(years: Int) -> Text {
  against_no_cover(seed: 1, years: years, perils: [fires(0.2)], plans: [
    cover("Cover", above: 0, cost: 60),
  ])
}

test "4 short years against 0 are too close to call" with scenarios {
  expected = """
    24 years from seed 1. Claims average 25 a year.

    Cost in an average year
    Plan      Premium  Reinstatements  Recovered  Net cost  Claims kept
    No cover        0               0          0         0           25
    Cover          60               0         25        35            0

    Lowest funds (they open at 100, and are short below 0)
    Plan      Runs short        95% range  By 31 Dec  Ends short  1 in 10  1 in 100  1 in 200  Worst  In year
    No cover      16.67%  6.68% to 35.85%     16.67%      16.67%      -50         -         -    -50        7
    Cover          0.00%  0.00% to 13.80%      0.00%       0.00%       40         -         -     40        1

    When protection runs out
    Plan   Layer  Average paid     Hit  Used up  Median date  First in year
    Cover  Main             25  16.67%    0.00%            -              -

    From cheapest to dearest
    No cover  costs least
    Cover     costs 35 a year more than No cover, and cuts short years from 16.67% to 0.00% (too close to call)

    """
  expect_comparison(rare_fire_study(24), expected)
}

test "5 short years against 0 aren't too close to call" with scenarios {
  expected = """
    26 years from seed 1. Claims average 29 a year.

    Cost in an average year
    Plan      Premium  Reinstatements  Recovered  Net cost  Claims kept
    No cover        0               0          0         0           29
    Cover          60               0         29        31            0

    Lowest funds (they open at 100, and are short below 0)
    Plan      Runs short        95% range  By 31 Dec  Ends short  1 in 10  1 in 100  1 in 200  Worst  In year
    No cover      19.23%  8.51% to 37.88%     19.23%      19.23%      -50         -         -    -50        7
    Cover          0.00%  0.00% to 12.87%      0.00%       0.00%       40         -         -     40        1

    When protection runs out
    Plan   Layer  Average paid     Hit  Used up  Median date  First in year
    Cover  Main             29  19.23%    0.00%            -              -

    From cheapest to dearest
    No cover  costs least
    Cover     costs 31 a year more than No cover, and cuts short years from 19.23% to 0.00%

    """
  expect_comparison(rare_fire_study(26), expected)
}

test "12 short years against 4 are too close to call" with scenarios {
  thefts = peril("Theft", per_year: 0.7, size: fixed(40), delay_days: 0)
  terms = `"attachment": 60, "limit": 90, "premium": 40, "reinstatement_percents": [0]`
  text = against_no_cover(seed: 1, years: 40, perils: [fires(0.6), thefts], plans: [
    plan("Cover", [layer("Main", [terms])]),
  ])
  expected = """
    40 years from seed 1. Claims average 116 a year.

    Cost in an average year
    Plan      Premium  Reinstatements  Recovered  Net cost  Claims kept
    No cover        0               0          0         0          116
    Cover          40               0         52       -12           64

    Lowest funds (they open at 100, and are short below 0)
    Plan      Runs short         95% range  By 31 Dec  Ends short  1 in 10  1 in 100  1 in 200  Worst  In year
    No cover      50.00%  35.20% to 64.80%     50.00%      50.00%     -200         -         -   -430       22
    Cover         30.00%  18.07% to 45.43%     30.00%      30.00%      -80         -         -   -290       22

    When protection runs out
    Plan   Layer  Average paid     Hit  Used up  Median date  First in year
    Cover  Main             52  47.50%   10.00%       21 Jun             12

    From cheapest to dearest
    Cover     costs least
    No cover  costs 12 a year more than Cover, and runs short no less often (too close to call)

    """
  expect_comparison(text, expected)
}

test "a close call is with the plan's rival, and not with the line above" with scenarios {
  text = against_no_cover(seed: 3, years: 40, perils: [fires(0.3)], plans: [
    cover("Prompt", above: 0, cost: 70),
    cover("Slow", above: 0, cost: 80, more: [month_later]),
    cover("Dear", above: 0, cost: 90),
  ])
  expected = """
    40 years from seed 3. Claims average 71 a year.

    Cost in an average year
    Plan      Premium  Reinstatements  Recovered  Net cost  Claims kept
    No cover        0               0          0         0           71
    Prompt         70               0         71        -1            0
    Slow           80               0         71         9            0
    Dear           90               0         71        19            0

    Lowest funds (they open at 100, and are short below 0)
    Plan      Runs short         95% range  By 31 Dec  Ends short  1 in 10  1 in 100  1 in 200  Worst  In year
    No cover      35.00%  22.13% to 50.49%     35.00%      35.00%     -200         -         -   -350       29
    Prompt         0.00%    0.00% to 8.76%      0.00%       0.00%       30         -         -     30        1
    Slow          35.00%  22.13% to 50.49%     35.00%       0.00%     -130         -         -   -130        2
    Dear           0.00%    0.00% to 8.76%      0.00%       0.00%       10         -         -     10        1

    When protection runs out
    Plan    Layer  Average paid     Hit  Used up  Median date  First in year
    Prompt  Main             71  35.00%    0.00%            -              -
    Slow    Main             71  35.00%    0.00%            -              -
    Dear    Main             71  35.00%    0.00%            -              -

    From cheapest to dearest
    Prompt    costs least
    No cover  costs 1 a year more than Prompt, and runs short no less often
    Slow      costs 10 a year more than Prompt, and runs short no less often
    Dear      costs 20 a year more than Prompt, and runs short no less often (too close to call)

    """
  expect_comparison(text, expected)
}
