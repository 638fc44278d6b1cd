// A layer's deadline for settling, as each command shows it.
import server/scenarios
import /src/main { expect_output }
import ./studies { deadline, fixed, insurer, layer, only_on, peril, plan, study_of }

fn with_cat(name: Str, terms: [Text]) -> Text { plan(name, [layer("Cat", terms)]) }

test "a deadline keeps a year from running short while it waits" with scenarios {
  terms = `"attachment": 50, "limit": 1000, "premium": 0, "recovery_days": 60`
  text = study_of(
    seed: 60,
    years: 1,
    insurer: insurer(opening_funds: 500, yearly_income: 0),
    perils: [peril("Fire", per_year: 2.0, size: fixed(400), delay_days: 10)],
    plans: [with_cat("Waits", [terms]), with_cat("Deadline", [terms, deadline(20)])],
  )
  expected = """
    == Year 1 from seed 60, under Waits ==

    Date   Loss   Claims  Amount  Insurer keeps     Cat
    2 Apr  Fire        1  400.00          50.00  350.00
    9 May  Fire        1  400.00          50.00  350.00
           Total       2  800.00         100.00  700.00

    Layer     Limit    Used  Restored  Price  Used up on
    Cat    1,000.00  700.00      0.00   0.00           -

    Opening funds    500.00
    Income             0.00
    Claims          -800.00
    Premium            0.00
    Reinstatements     0.00
    Recovered        700.00
    Closing funds    400.00

    Funds are lowest on 19 May, at -300.00. They first run short on 19 May.

    Lowest funds in each month
    Jan   500.00                 |#########################
    Feb   500.00                 |#########################
    Mar   500.00                 |#########################
    Apr   100.00                 |#####
    May  -300.00  !!!!!!!!!!!!!!!|
    Jun  -300.00  !!!!!!!!!!!!!!!|
    Jul    50.00                 |###
    Aug   400.00                 |####################
    Sep   400.00                 |####################
    Oct   400.00                 |####################
    Nov   400.00                 |####################
    Dec   400.00                 |####################

    == Year 1 from seed 60, under Deadline ==

    Date   Loss   Claims  Amount  Insurer keeps     Cat
    2 Apr  Fire        1  400.00          50.00  350.00
    9 May  Fire        1  400.00          50.00  350.00
           Total       2  800.00         100.00  700.00

    Layer     Limit    Used  Restored  Price  Used up on
    Cat    1,000.00  700.00      0.00   0.00           -

    Opening funds    500.00
    Income             0.00
    Claims          -800.00
    Premium            0.00
    Reinstatements     0.00
    Recovered        700.00
    Closing funds    400.00

    Funds are lowest on 19 May, at 50.00. They never run short.

    Lowest funds in each month
    Jan  500.00  |########################################
    Feb  500.00  |########################################
    Mar  500.00  |########################################
    Apr  100.00  |########
    May   50.00  |####
    Jun  400.00  |################################
    Jul  400.00  |################################
    Aug  400.00  |################################
    Sep  400.00  |################################
    Oct  400.00  |################################
    Nov  400.00  |################################
    Dec  400.00  |################################

    """
  expect_output(text, "replay study.json 1", expected)
}

test "each of a storm's losses has its own deadline" with scenarios {
  text = `
    {"seed": 430, "years": 1, "insurer": {"opening_funds": 300, "yearly_income": 0},
     "perils": [
       {"name": "Gale", "per_year": 1, "season": {"from": "10 Mar", "to": "25 Mar"},
        "storm": {"claims": {"kind": "fixed", "value": 4}, "hours": {"kind": "fixed", "value": 200}},
        "size": {"kind": "fixed", "value": 100},
        "delay_days": {"kind": "uniform", "min": 0, "max": 35}}],
     "plans": [
       {"name": "Deadline", "layers": [
         {"name": "Cat", "attachment": 40, "limit": 200, "premium": 20,
          "reinstatement_percents": [100], "recovery_days": 30, "settle_within_days": 40}]}]}
    `
  expected = """
    == Year 1 from seed 430, under Deadline ==

    Date    Loss    Claims  Amount  Insurer keeps     Cat
    19 Mar  Gale 1       2  200.00          40.00  160.00
    23 Mar  Gale 1       2  200.00          40.00  160.00
            Total        4  400.00          80.00  320.00

    Layer   Limit    Used  Restored  Price  Used up on
    Cat    200.00  320.00    200.00  20.00           -

    Opening funds    300.00
    Income             0.00
    Claims          -400.00
    Premium          -20.00
    Reinstatements   -20.00
    Recovered        320.00
    Closing funds    180.00

    Funds are lowest on 19 Apr, at -120.00. They first run short on 11 Apr.

    Lowest funds in each month
    Jan   280.00              |############################
    Feb   280.00              |############################
    Mar   180.00              |##################
    Apr  -120.00  !!!!!!!!!!!!|
    May    80.00              |########
    Jun   180.00              |##################
    Jul   180.00              |##################
    Aug   180.00              |##################
    Sep   180.00              |##################
    Oct   180.00              |##################
    Nov   180.00              |##################
    Dec   180.00              |##################

    """
  expect_output(text, "replay study.json 1", expected)
}

test "a per-claim layer's deadline counts from each claim, and moves no other layer's recovery"
    with scenarios {
  text = `
    {"seed": 32, "years": 1, "insurer": {"opening_funds": 300, "yearly_income": 0},
     "perils": [
       {"name": "Flood", "per_year": 1, "season": {"from": "15 May", "to": "15 May"},
        "storm": {"claims": {"kind": "fixed", "value": 3}, "hours": {"kind": "fixed", "value": 700}},
        "size": {"kind": "fixed", "value": 200}, "delay_days": {"kind": "fixed", "value": 2}}],
     "plans": [
       {"name": "Both", "hours_clause": 720, "layers": [
         {"name": "Risk", "per_claim": true, "attachment": 100, "limit": 100, "premium": 0,
          "reinstatement_percents": [0, 0], "recovery_days": 90, "settle_within_days": 5},
         {"name": "Cat", "attachment": 150, "limit": 500, "premium": 0, "recovery_days": 60}]}]}
    `
  expected = """
    == Year 1 from seed 32, under Both ==

    Date    Loss     Claims  Amount  Insurer keeps             Risk     Cat
    17 May  Flood 1       3  600.00         150.00  used up: 300.00  150.00
            Total         3  600.00         150.00           300.00  150.00

    Layer   Limit    Used  Restored  Price  Used up on
    Risk   100.00  300.00    200.00   0.00       5 Jun
    Cat    500.00  150.00      0.00   0.00           -

    Opening funds    300.00
    Income             0.00
    Claims          -600.00
    Premium            0.00
    Reinstatements     0.00
    Recovered        450.00
    Closing funds    150.00

    Funds are lowest on 7 Jun, at -100.00. They first run short on 7 Jun.

    Lowest funds in each month
    Jan   300.00            |##############################
    Feb   300.00            |##############################
    Mar   300.00            |##############################
    Apr   300.00            |##############################
    May     0.00            |
    Jun  -100.00  !!!!!!!!!!|
    Jul     0.00            |
    Aug    50.00            |#####
    Sep   150.00            |###############
    Oct   150.00            |###############
    Nov   150.00            |###############
    Dec   150.00            |###############

    """
  expect_output(text, "replay study.json 1", expected)
}

test "a deadline may fall on 31 December, or after it" with scenarios {
  terms = `"attachment": 100, "limit": 900, "premium": 10, "recovery_days": 90`
  fire = peril("Fire", per_year: 1.0, size: fixed(600), delay_days: 7, more: [only_on("1 Dec")])
  text = study_of(
    seed: 3,
    years: 1,
    insurer: insurer(opening_funds: 1000, yearly_income: 0),
    perils: [fire],
    plans: [with_cat("Day 30", [terms, deadline(30)]), with_cat("Day 31", [terms, deadline(31)])],
  )
  expected = """
    == Year 1 from seed 3, under Day 30 ==

    Date   Loss   Claims  Amount  Insurer keeps     Cat
    1 Dec  Fire        1  600.00         100.00  500.00
           Total       1  600.00         100.00  500.00

    Layer   Limit    Used  Restored  Price  Used up on
    Cat    900.00  500.00      0.00   0.00           -

    Opening funds   1,000.00
    Income              0.00
    Claims           -600.00
    Premium           -10.00
    Reinstatements      0.00
    Recovered         500.00
    Closing funds     890.00

    Funds are lowest on 8 Dec, at 390.00. They never run short.

    Lowest funds in each month
    Jan  990.00  |########################################
    Feb  990.00  |########################################
    Mar  990.00  |########################################
    Apr  990.00  |########################################
    May  990.00  |########################################
    Jun  990.00  |########################################
    Jul  990.00  |########################################
    Aug  990.00  |########################################
    Sep  990.00  |########################################
    Oct  990.00  |########################################
    Nov  990.00  |########################################
    Dec  390.00  |################

    == Year 1 from seed 3, under Day 31 ==

    Date   Loss   Claims  Amount  Insurer keeps     Cat
    1 Dec  Fire        1  600.00         100.00  500.00
           Total       1  600.00         100.00  500.00

    Layer   Limit    Used  Restored  Price  Used up on
    Cat    900.00  500.00      0.00   0.00           -

    Opening funds   1,000.00
    Income              0.00
    Claims           -600.00
    Premium           -10.00
    Reinstatements      0.00
    Recovered         500.00
    Closing funds     890.00

    Funds are lowest on 8 Dec, at 390.00. They never run short.

    Lowest funds in each month
    Jan    990.00  |########################################
    Feb    990.00  |########################################
    Mar    990.00  |########################################
    Apr    990.00  |########################################
    May    990.00  |########################################
    Jun    990.00  |########################################
    Jul    990.00  |########################################
    Aug    990.00  |########################################
    Sep    990.00  |########################################
    Oct    990.00  |########################################
    Nov    990.00  |########################################
    Dec    390.00  |################
    Later  890.00  |####################################

    """
  expect_output(text, "replay study.json 1", expected)
}

test "years shows that a deadline changes only when money moves" with scenarios {
  terms = `
    "attachment": 50, "limit": 200, "premium": 30, "share_percent": 75,
    "yearly_deductible": 120, "reinstatement_percents": [100], "recovery_days": 45
    `
  text = study_of(
    seed: 1714,
    years: 3,
    insurer: insurer(opening_funds: 400, yearly_income: 365),
    perils: [peril("Fire", per_year: 3.0, size: fixed(300), delay_days: 0)],
    plans: [
      with_cat("Waits", [terms]),
      with_cat("Day 0", [terms, deadline(0)]),
      with_cat("Day 45", [terms, deadline(45)]),
    ],
  )
  expected = """
    year,plan,claims,kept,recovered,premium,reinstatements,lowest_funds,lowest_day,closing_funds,runs_short,layers_used_up
    1,Waits,300.00,240.00,60.00,30.00,12.00,175.00,105,483.00,0,0
    1,Day 0,300.00,240.00,60.00,30.00,12.00,223.00,105,483.00,0,0
    1,Day 45,300.00,240.00,60.00,30.00,12.00,175.00,105,483.00,0,0
    2,Waits,600.00,390.00,210.00,30.00,30.00,-29.00,153,315.00,1,0
    2,Day 0,600.00,390.00,210.00,30.00,30.00,103.00,153,315.00,0,0
    2,Day 45,600.00,390.00,210.00,30.00,30.00,-29.00,153,315.00,1,0
    3,Waits,900.00,600.00,300.00,30.00,30.00,-137.00,93,105.00,1,1
    3,Day 0,900.00,600.00,300.00,30.00,30.00,43.00,93,105.00,0,1
    3,Day 45,900.00,600.00,300.00,30.00,30.00,-137.00,93,105.00,1,1

    """
  expect_output(text, "years study.json", expected)
}

// The deadline is 10 April, but the fire isn't paid until 20 April. So the theft of 15 April finds
// no money from the reinsurer.
test "a deadline is no advance" with scenarios {
  terms = `"perils": ["Fire"], "attachment": 0, "limit": 100, "premium": 0, "recovery_days": 30`
  text = study_of(
    seed: 12,
    years: 1,
    insurer: insurer(opening_funds: 0, yearly_income: 365),
    perils: [
      peril("Fire", per_year: 1.0, size: fixed(100), delay_days: 50, more: [only_on("1 Mar")]),
      peril("Theft", per_year: 1.0, size: fixed(150), delay_days: 0, more: [only_on("15 Apr")]),
    ],
    plans: [with_cat("Waits", [terms]), with_cat("Deadline", [terms, deadline(40)])],
  )
  expected = """
    year,plan,claims,kept,recovered,premium,reinstatements,lowest_funds,lowest_day,closing_funds,runs_short,layers_used_up
    1,Waits,250.00,150.00,100.00,0.00,0.00,-140.00,110,215.00,1,1
    1,Deadline,250.00,150.00,100.00,0.00,0.00,-45.00,105,215.00,1,1

    """
  expect_output(text, "years study.json", expected)
}

test "a deadline can make a year run short, if a reinstatement costs more than the recovery"
    with scenarios {
  low = `
    "attachment": 0, "limit": 100, "premium": 60, "reinstatement_percents": [200],
    "recovery_days": 90
    `
  high = layer("High", [`"attachment": 100, "limit": 100, "premium": 0, "recovery_days": 30`])
  fire = peril("Fire", per_year: 1.0, size: fixed(200), delay_days: 0, more: [only_on("1 Mar")])
  text = study_of(
    seed: 3,
    years: 1,
    insurer: insurer(opening_funds: 270, yearly_income: 0),
    perils: [fire],
    plans: [
      plan("Dear, slow", [layer("Low", [low]), high]),
      plan(`Dear, "at once"`, [layer("Low", [low, deadline(0)]), high]),
    ],
  )
  expected = """
    year,plan,claims,kept,recovered,premium,reinstatements,lowest_funds,lowest_day,closing_funds,runs_short,layers_used_up
    1,"Dear, slow",200.00,0.00,200.00,60.00,120.00,10.00,60,90.00,0,1
    1,"Dear, ""at once""",200.00,0.00,200.00,60.00,120.00,-10.00,60,90.00,1,1

    """
  expect_output(text, "years study.json", expected)
}

test "compare counts the short years that a deadline saves" with scenarios {
  terms = `
    "attachment": 100, "limit": 400, "premium": 50,
    "reinstatement_percents": [0, 0, 0, 0, 0, 0, 0, 0, 0], "recovery_days": 90
    `
  text = study_of(
    seed: 1,
    years: 20,
    insurer: insurer(opening_funds: 700, yearly_income: 365),
    perils: [peril("Fire", per_year: 4.0, size: fixed(500), delay_days: 5)],
    plans: [with_cat("Waits", [terms]), with_cat("Deadline", [terms, deadline(10)])],
  )
  expected = """
    20 years from seed 1. Claims average 1,800 a year.

    Cost in an average year
    Plan      Premium  Reinstatements  Recovered  Net cost  Claims kept
    Waits          50               0      1,440    -1,390          360
    Deadline       50               0      1,440    -1,390          360

    Lowest funds (they open at 700, and are short below 0)
    Plan      Runs short         95% range  By 31 Dec  Ends short  1 in 10  1 in 100  1 in 200   Worst  In year
    Waits         80.00%  58.40% to 91.93%     80.00%       0.00%   -1,228         -         -  -1,415       12
    Deadline      25.00%  11.19% to 46.87%     25.00%       0.00%     -407         -         -    -460       12

    When protection runs out
    Plan      Layer  Average paid      Hit  Used up  Median date  First in year
    Waits     Cat           1,440  100.00%    0.00%            -              -
    Deadline  Cat           1,440  100.00%    0.00%            -              -

    From cheapest to dearest
    Deadline  costs least
    Waits     costs 0 a year more than Deadline, and runs short no less often

    """
  expect_output(text, "compare study.json", expected)
}
