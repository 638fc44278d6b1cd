// What `replay` prints, and which year and plans it shows.
import server/scenarios { CommandResult, run_command }
import /src/main { expect_error, expect_output, with_study }
import /src/samples { small_study }

test "replay shows every plan, or the one that's named" with scenarios {
  with_study(small_study, () => {
    bare = run_command("replay study.json 7 --plan Bare").stdout
    covered = run_command("replay study.json 7 --plan Covered").stdout
    expect covered.starts_with("== Year 7 from seed 5, under Covered ==\n")
    expect run_command("replay study.json 7") == CommandResult { stdout: "{bare}\n{covered}" }
    expect run_command("replay study.json 7 --seed 6").stdout.starts_with("== Year 7 from seed 6")
    expect run_command("replay study.json 0").exit_code == 2
  })
}

const fire_study = `
  {"seed": 1, "years": 2, "insurer": {"opening_funds": 300, "yearly_income": 365},
   "perils": [
     {"name": "Fire", "per_year": 3, "size": {"kind": "uniform", "min": 20, "max": 300},
      "delay_days": {"kind": "fixed", "value": 10}}],
   "plans": [
     {"name": "Bare", "layers": []},
     {"name": "With cover", "layers": [
       {"name": "Cat", "attachment": 100, "limit": 150, "premium": 40,
        "reinstatement_percents": [100], "recovery_days": 30}]}]}
  `

test "replay shows a year past the study's last, from another seed" with scenarios {
  expected = """
    == Year 7 from seed 9, under With cover ==

    Date    Loss          Claims  Amount  Insurer keeps     Cat
    15 Sep  Fire               1  144.79         100.00   44.79
    15 Nov  Fire               1  246.89         100.00  146.89
            Other claims       2   93.14          93.14       -
            Total              4  484.82         293.14  191.68

    Layer   Limit    Used  Restored  Price  Used up on
    Cat    150.00  191.68    150.00  40.00           -

    Opening funds    300.00
    Income           365.00
    Claims          -484.82
    Premium          -40.00
    Reinstatements   -40.00
    Recovered        191.68
    Closing funds    291.86

    Funds are lowest on 25 Nov, at 137.03. They never run short.

    Lowest funds in each month
    Jan  261.00  |############################
    Feb  292.00  |###############################
    Mar  285.64  |###############################
    Apr  312.64  |#################################
    May  313.86  |##################################
    Jun  318.86  |##################################
    Jul  348.86  |#####################################
    Aug  379.86  |########################################
    Sep  290.07  |###############################
    Oct  296.07  |################################
    Nov  137.03  |###############
    Dec  143.03  |################

    """
  expect_output(fire_study, `replay study.json 7 --plan "With cover" --seed 9`, expected)
}

test "replay refuses a plan that the study doesn't have" with scenarios {
  expect_error(
    small_study,
    "replay study.json 7 --plan Other",
    2,
    "no plan is named Other. The study has Bare, Covered",
  )
  expect_error(
    fire_study,
    "replay study.json 1 --plan Tower",
    2,
    "no plan is named Tower. The study has Bare, With cover",
  )
}

test "replay shows a year with no claims that's short from the start" with scenarios {
  text = `
    {"seed": 1, "years": 1, "perils": [],
     "insurer": {"opening_funds": 0, "yearly_income": 365, "minimum_funds": 40},
     "plans": [{"name": "Bare", "layers": []}]}
    `
  expected = """
    == Year 1 from seed 1, under Bare ==

    Date  Loss   Claims  Amount  Insurer keeps
          Total       0    0.00           0.00

    Opening funds     0.00
    Income          365.00
    Claims            0.00
    Premium           0.00
    Reinstatements    0.00
    Recovered         0.00
    Closing funds   365.00

    Funds are lowest on 1 Jan, at 0.00. They're short from the start.

    Lowest funds in each month
    Jan    0.00  |!
    Feb   32.00  |!!!!
    Mar   60.00  |########
    Apr   91.00  |###########
    May  121.00  |###############
    Jun  152.00  |###################
    Jul  182.00  |######################
    Aug  213.00  |##########################
    Sep  244.00  |##############################
    Oct  274.00  |#################################
    Nov  305.00  |#####################################
    Dec  335.00  |########################################

    """
  expect_output(text, "replay study.json 1", expected)
}

test "a storm of 31 December is covered into the next year" with scenarios {
  text = `
    {"seed": 16, "years": 1, "insurer": {"opening_funds": 300, "yearly_income": 0},
     "perils": [
       {"name": "Gale", "per_year": 1, "season": {"from": "31 Dec", "to": "31 Dec"},
        "storm": {"claims": {"kind": "fixed", "value": 4}, "hours": {"kind": "fixed", "value": 120}},
        "size": {"kind": "fixed", "value": 100}, "delay_days": {"kind": "fixed", "value": 5}}],
     "plans": [
       {"name": "Cover", "hours_clause": 48, "layers": [
         {"name": "Cat", "attachment": 50, "limit": 120, "premium": 24,
          "reinstatement_percents": [50], "recovery_days": 20}]}]}
    `
  expected = """
    == Year 1 from seed 16, under Cover ==

    Date       Loss    Claims  Amount  Insurer keeps              Cat
    31 Dec     Gale 1       2  200.00          80.00           120.00
    3 Jan +1y  Gale 1       2  200.00          80.00  used up: 120.00
               Total        4  400.00         160.00           240.00

    Layer   Limit    Used  Restored  Price  Used up on
    Cat    120.00  240.00    120.00  12.00   3 Jan +1y

    Opening funds    300.00
    Income             0.00
    Claims          -400.00
    Premium          -24.00
    Reinstatements   -12.00
    Recovered        240.00
    Closing funds    104.00

    Funds are lowest on 8 Jan +1y, at -124.00. They first run short on 8 Jan +1y.

    Lowest funds in each month
    Jan     276.00               |############################
    Feb     276.00               |############################
    Mar     276.00               |############################
    Apr     276.00               |############################
    May     276.00               |############################
    Jun     276.00               |############################
    Jul     276.00               |############################
    Aug     276.00               |############################
    Sep     276.00               |############################
    Oct     276.00               |############################
    Nov     276.00               |############################
    Dec     276.00               |############################
    Later  -124.00  !!!!!!!!!!!!!|

    """
  expect_output(text, "replay study.json 1", expected)
}

// The year has storms named Gale 1 and Gale 2, and none named Gale 3.
const lookalike_study = `
  {"seed": 12, "years": 1, "insurer": {"opening_funds": 1000, "yearly_income": 730},
   "perils": [
     {"name": "Gale", "per_year": 1.5, "size": {"kind": "fixed", "value": 100},
      "delay_days": {"kind": "fixed", "value": 10},
      "storm": {"claims": {"kind": "fixed", "value": 3}, "hours": {"kind": "fixed", "value": 6}}},
     {"name": "Gale 1", "per_year": 1, "size": {"kind": "fixed", "value": 250},
      "delay_days": {"kind": "fixed", "value": 10}},
     {"name": "Gale 3", "per_year": 1, "size": {"kind": "fixed", "value": 180},
      "delay_days": {"kind": "fixed", "value": 10}}],
   "plans": [
     {"name": "Cover", "layers": [
       {"name": "First", "attachment": 150, "limit": 200, "premium": 40,
        "reinstatement_percents": [100], "recovery_days": 30}]}]}
  `

test "replay marks an unrelated claim that has the name of one of the year's storms"
    with scenarios {
  expected = """
    == Year 1 from seed 12, under Cover ==

    Date    Loss                Claims    Amount  Insurer keeps           First
    1 Jul   Gale 1                   3    300.00         150.00          150.00
    4 Jul   Gale 2                   3    300.00         150.00          150.00
    12 Dec  Gale 3                   1    180.00         150.00           30.00
    27 Dec  Gale 1 (unrelated)       1    250.00         180.00  used up: 70.00
            Total                    8  1,030.00         630.00          400.00

    Layer   Limit    Used  Restored  Price  Used up on
    First  200.00  400.00    200.00  40.00      27 Dec

    Opening funds    1,000.00
    Income             730.00
    Claims          -1,030.00
    Premium            -40.00
    Reinstatements     -40.00
    Recovered          400.00
    Closing funds    1,020.00

    Funds are lowest on 14 Jul, at 750.00. They never run short.

    Lowest funds in each month
    Jan      962.00  |###############################
    Feb    1,024.00  |#################################
    Mar    1,080.00  |###################################
    Apr    1,142.00  |#####################################
    May    1,202.00  |#######################################
    Jun    1,264.00  |########################################
    Jul      750.00  |########################
    Aug      786.00  |#########################
    Sep    1,108.00  |####################################
    Oct    1,168.00  |#####################################
    Nov    1,230.00  |#######################################
    Dec    1,152.00  |#####################################
    Later    920.00  |##############################

    """
  expect_output(lookalike_study, "replay study.json 1", expected)
}

test "claims gives such a claim's kind, and leaves its name alone" with scenarios {
  expected = """
    source,kind,day,time,amount,paid_day
    Gale 1,storm,182,15:14,100.00,192
    Gale 1,storm,182,15:53,100.00,192
    Gale 1,storm,182,18:06,100.00,192
    Gale 2,storm,185,04:17,100.00,195
    Gale 2,storm,185,04:30,100.00,195
    Gale 2,storm,185,05:23,100.00,195
    Gale 1,unrelated,361,07:33,250.00,371
    Gale 3,unrelated,346,06:13,180.00,356

    """
  expect_output(lookalike_study, "claims study.json 1", expected)
}
