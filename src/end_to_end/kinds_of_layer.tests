// Deductibles, per-claim layers, and a plan that has every kind of layer.
import server/scenarios
import /src/main { expect_output }

test "a layer waits for its deductible, and replay shows what was deducted" with scenarios {
  text = `
    {"seed": 5, "years": 1, "insurer": {"opening_funds": 600, "yearly_income": 0},
     "perils": [
       {"name": "Gale", "per_year": 3, "season": {"from": "1 Mar", "to": "31 Aug"},
        "storm": {"claims": {"kind": "fixed", "value": 4},
        "hours": {"kind": "fixed", "value": 10}}, "size": {"kind": "fixed", "value": 45},
        "delay_days": {"kind": "uniform", "min": 0, "max": 90}},
       {"name": "Fire", "per_year": 1, "season": {"from": "1 Jan", "to": "20 Jan"},
        "size": {"kind": "fixed", "value": 80}, "delay_days": {"kind": "fixed", "value": 5}}],
     "plans": [
       {"name": "Run", "layers": [
         {"name": "Run", "attachment": 50, "limit": 100, "yearly_deductible": 190, "premium": 40,
          "share_percent": 80, "reinstatement_percents": [50], "recovery_days": 10},
         {"name": "Top", "attachment": 170, "limit": 100, "premium": 5}]}]}
    `
  expected = """
    == Year 1 from seed 5, under Run ==

    Date    Loss    Claims  Amount  Insurer keeps             Run    Top
    5 Jan   Fire         1   80.00          80.00               -      -
    17 Mar  Gale 1       4  180.00         170.00               -  10.00
    26 May  Gale 2       4  180.00         138.00           32.00  10.00
    15 Jul  Gale 3       4  180.00          90.00           80.00  10.00
    25 Jul  Gale 4       4  180.00         122.00  used up: 48.00  10.00
            Total       17  800.00         600.00          160.00  40.00

    Layer   Limit  Deducted    Used  Restored  Price  Used up on
    Run    100.00    190.00  200.00    100.00  20.00      25 Jul
    Top    100.00      0.00   40.00      0.00   0.00           -

    Opening funds    600.00
    Income             0.00
    Claims          -800.00
    Premium          -45.00
    Reinstatements   -20.00
    Recovered        200.00
    Closing funds    -65.00

    Funds are lowest on 6 Sep, at -66.00. They first run short on 3 Sep.

    Lowest funds in each month
    Jan  475.00       |####################################
    Feb  475.00       |####################################
    Mar  475.00       |####################################
    Apr  385.00       |#############################
    May  305.00       |#######################
    Jun  305.00       |#######################
    Jul  215.00       |################
    Aug   15.00       |##
    Sep  -66.00  !!!!!|
    Oct  -65.00  !!!!!|
    Nov  -65.00  !!!!!|
    Dec  -65.00  !!!!!|

    """
  expect_output(text, "replay study.json 1", expected)
}

test "a per-loss layer sees only what a per-claim layer leaves" with scenarios {
  text = `
    {"seed": 104, "years": 1, "insurer": {"opening_funds": 500, "yearly_income": 0},
     "perils": [
       {"name": "Gale", "per_year": 1, "season": {"from": "1 Feb", "to": "20 Feb"},
        "storm": {"claims": {"kind": "fixed", "value": 4},
        "hours": {"kind": "fixed", "value": 10}}, "size": {"kind": "fixed", "value": 100},
        "delay_days": {"kind": "uniform", "min": 0, "max": 150}},
       {"name": "Fire", "per_year": 2, "season": {"from": "1 Jan", "to": "20 Jan"},
        "size": {"kind": "fixed", "value": 170}, "delay_days": {"kind": "fixed", "value": 5}}],
     "plans": [
       {"name": "Programme", "layers": [
         {"name": "Cat", "attachment": 150, "limit": 300, "premium": 30},
         {"name": "Risk", "per_claim": true, "attachment": 40, "limit": 80, "premium": 16,
          "share_percent": 50, "reinstatement_percents": [0, 100], "recovery_days": 200}]}]}
    `
  expected = """
    == Year 1 from seed 104, under Programme ==

    Date    Loss    Claims  Amount  Insurer keeps     Cat            Risk
    8 Jan   Fire         1  170.00         130.00       -           40.00
    14 Feb  Gale 1       4  400.00         150.00  170.00  used up: 80.00
            Total        5  570.00         280.00  170.00          120.00

    Layer   Limit    Used  Restored  Price  Used up on
    Cat    300.00  170.00      0.00   0.00           -
    Risk    80.00  240.00    160.00  16.00      14 Feb

    Opening funds    500.00
    Income             0.00
    Claims          -570.00
    Premium          -46.00
    Reinstatements   -16.00
    Recovered        290.00
    Closing funds    158.00

    Funds are lowest on 11 Jul, at 54.00. They never run short.

    Lowest funds in each month
    Jan    284.00  |########################################
    Feb    284.00  |########################################
    Mar    184.00  |##########################
    Apr    114.00  |#################
    May    114.00  |#################
    Jun     84.00  |############
    Jul     54.00  |########
    Aug     94.00  |##############
    Sep     94.00  |##############
    Oct     94.00  |##############
    Nov     94.00  |##############
    Dec    114.00  |#################
    Later  114.00  |#################

    """
  expect_output(text, "replay study.json 1", expected)
}

test "claims take a per-claim layer's cover by their own dates" with scenarios {
  text = `
    {"seed": 149, "years": 1, "insurer": {"opening_funds": 700, "yearly_income": 0},
     "perils": [
       {"name": "Flood", "per_year": 1, "season": {"from": "1 Mar", "to": "5 Mar"},
        "storm": {"claims": {"kind": "fixed", "value": 4},
        "hours": {"kind": "fixed", "value": 480}}, "size": {"kind": "fixed", "value": 100},
        "delay_days": {"kind": "fixed", "value": 30}},
       {"name": "Fire", "per_year": 2, "season": {"from": "6 Mar", "to": "31 Mar"},
        "size": {"kind": "fixed", "value": 90}, "delay_days": {"kind": "fixed", "value": 0}}],
     "plans": [
       {"name": "Each claim", "hours_clause": 504, "layers": [
         {"name": "Risk", "per_claim": true, "attachment": 50, "limit": 50,
          "yearly_deductible": 10, "premium": 20, "reinstatement_percents": [0, 0]},
         {"name": "Single", "perils": ["Fire"], "attachment": 60, "limit": 100, "premium": 5}]}]}
    `
  expected = """
    == Year 1 from seed 149, under Each claim ==

    Date    Loss     Claims  Amount  Insurer keeps             Risk  Single
    5 Mar   Flood 1       4  400.00         290.00  used up: 110.00       -
    7 Mar   Fire          1   90.00          50.00            40.00       -
    17 Mar  Fire          1   90.00          60.00                -   30.00
            Total         6  580.00         400.00           150.00   30.00

    Layer    Limit  Deducted    Used  Restored  Price  Used up on
    Risk     50.00     10.00  150.00    100.00   0.00      15 Mar
    Single  100.00      0.00   30.00      0.00   0.00           -

    Opening funds    700.00
    Income             0.00
    Claims          -580.00
    Premium          -25.00
    Reinstatements     0.00
    Recovered        180.00
    Closing funds    275.00

    Funds are lowest on 21 Apr, at 275.00. They never run short.

    Lowest funds in each month
    Jan  675.00  |########################################
    Feb  675.00  |########################################
    Mar  565.00  |##################################
    Apr  275.00  |#################
    May  275.00  |#################
    Jun  275.00  |#################
    Jul  275.00  |#################
    Aug  275.00  |#################
    Sep  275.00  |#################
    Oct  275.00  |#################
    Nov  275.00  |#################
    Dec  275.00  |#################

    """
  expect_output(text, "replay study.json 1", expected)
}

// Its second plan combines named perils, per-claim layers and deductibles.
const programme_study = `
  {"seed": 7, "years": 200,
   "insurer": {"opening_funds": 2500, "yearly_income": 2400, "minimum_funds": 200},
   "perils": [
     {"name": "Gale", "per_year": 2.5, "swing": 0.5,
      "storm": {"claims": {"kind": "uniform", "min": 2, "max": 14},
      "hours": {"kind": "uniform", "min": 6, "max": 120}},
      "size": {"kind": "lognormal", "mean": 90, "sd": 120, "cap": 900},
      "delay_days": {"kind": "exponential", "mean": 40}},
     {"name": "Fire", "per_year": 2,
      "size": {"kind": "pareto", "min": 150, "shape": 1.6, "cap": 2500},
      "delay_days": {"kind": "uniform", "min": 20, "max": 200}},
     {"name": "Theft", "per_year": 8, "size": {"kind": "exponential", "mean": 40},
      "delay_days": {"kind": "fixed", "value": 10}}],
   "plans": [
     {"name": "Cat only", "layers": [
       {"name": "Cat", "attachment": 900, "limit": 1500, "premium": 220,
        "reinstatement_percents": [100], "recovery_days": 30}]},
     {"name": "Programme", "hours_clause": 96, "layers": [
       {"name": "Run", "perils": ["Gale"], "attachment": 200, "limit": 700,
        "yearly_deductible": 1000.5, "premium": 150, "share_percent": 90,
        "reinstatement_percents": [0], "recovery_days": 45},
       {"name": "Risk low", "per_claim": true, "perils": ["Fire", "Gale"], "attachment": 200,
        "limit": 300, "yearly_deductible": 100, "premium": 210, "share_percent": 66.67,
        "reinstatement_percents": [33.33, 100], "recovery_days": 20},
       {"name": "Cat", "per_claim": false, "attachment": 900, "limit": 1500, "premium": 150,
        "reinstatement_percents": [100], "recovery_days": 30},
       {"name": "Risk high", "per_claim": true, "perils": ["Fire"], "attachment": 500,
        "limit": 1000, "premium": 110, "recovery_days": 60}]}]}
  `

test "years lists a plan with every kind of layer" with scenarios {
  expected = """
    year,plan,claims,kept,recovered,premium,reinstatements,lowest_funds,lowest_day,closing_funds,runs_short,layers_used_up
    1,Cat only,2388.55,2279.24,109.31,220.00,16.03,1605.86,138,2384.73,0,0
    1,Programme,2388.55,1685.66,702.89,620.00,67.74,1205.86,138,2526.60,0,0
    2,Cat only,1658.20,1658.20,0.00,220.00,0.00,2286.57,1,3021.80,0,0
    2,Programme,1658.20,1536.17,122.03,620.00,42.70,1886.57,1,2701.13,0,0
    3,Cat only,3836.34,3758.36,77.98,220.00,11.43,910.21,505,910.21,0,0
    3,Programme,3836.34,2897.56,938.78,620.00,283.25,953.52,411,1099.19,0,0
    4,Cat only,2141.24,1592.06,549.18,220.00,80.54,1779.14,160,3007.40,0,0
    4,Programme,2141.24,1505.93,635.31,620.00,132.01,1438.76,160,2642.06,0,0
    5,Cat only,3514.83,2928.52,586.31,220.00,85.99,1307.15,418,1665.49,0,0
    5,Programme,3514.83,2691.80,823.03,620.00,153.95,1035.24,418,1434.25,0,0
    6,Cat only,1517.78,1517.78,0.00,220.00,0.00,2286.57,1,3162.22,0,0
    6,Programme,1517.78,1254.65,263.13,620.00,63.53,1886.57,1,2961.82,0,0
    7,Cat only,1869.33,1869.33,0.00,220.00,0.00,2286.57,1,2810.67,0,0
    7,Programme,1869.33,1327.01,542.32,620.00,90.34,1886.57,1,2862.65,0,0
    8,Cat only,1950.98,1613.39,337.59,220.00,49.51,1429.84,100,3017.10,0,0
    8,Programme,1950.98,1613.39,337.59,620.00,42.36,1052.23,100,2624.25,0,0

    """
  expect_output(programme_study.replace(`"years": 200`, `"years": 8`), "years study.json", expected)
}

test "compare sums up a plan with every kind of layer" with scenarios {
  expected = """
    200 years from seed 7. Claims average 2,615 a year.

    Cost in an average year
    Plan       Premium  Reinstatements  Recovered  Net cost  Claims kept
    Cat only       220              34        240        14        2,375
    Programme      620             109        651        78        1,964

    Lowest funds (they open at 2,500, and are short below 200)
    Plan       Runs short        95% range  By 31 Dec  Ends short  1 in 10  1 in 100  1 in 200   Worst  In year
    Cat only       10.00%  6.57% to 14.94%      8.00%       6.50%      146    -2,286    -2,511  -2,511       83
    Programme      10.00%  6.57% to 14.94%      8.00%       3.00%      138    -1,302    -1,452  -1,452       83

    When protection runs out
    Plan       Layer      Average paid     Hit  Used up  Median date  First in year
    Cat only   Cat                 240  51.00%    0.00%            -              -
    Programme  Run                 221  37.50%    6.50%        3 Nov             11
    Programme  Risk low            188  78.00%    5.00%        8 Oct             10
    Programme  Cat                 158  46.00%    0.00%            -              -
    Programme  Risk high            84  24.50%    3.50%       11 Sep             53

    From cheapest to dearest
    Cat only   costs least
    Programme  costs 64 a year more than Cat only, and runs short no less often (too close to call)

    """
  expect_output(programme_study, "compare study.json", expected)
}
