// Layers that cover only the perils that they name.
import server/scenarios
import /src/main { expect_comparison, expect_output }
import ./studies {
  covering, deadline, field, fixed, insurer, layer, peril, plan, study_of, uniform,
}

test "layers for different perils stand side by side" with scenarios {
  text = `
    {"seed": 89, "years": 1, "insurer": {"opening_funds": 400, "yearly_income": 365},
     "perils": [
       {"name": "Gale", "per_year": 1, "storm": {"claims": {"kind": "fixed", "value": 3},
        "hours": {"kind": "fixed", "value": 10}}, "size": {"kind": "fixed", "value": 40},
        "delay_days": {"kind": "fixed", "value": 10}},
       {"name": "Fire", "per_year": 2, "size": {"kind": "fixed", "value": 90},
        "delay_days": {"kind": "fixed", "value": 10}},
       {"name": "Theft", "per_year": 1, "size": {"kind": "fixed", "value": 70},
        "delay_days": {"kind": "fixed", "value": 10}}],
     "plans": [
       {"name": "Side by side", "layers": [
         {"name": "Wind", "perils": ["Gale"], "attachment": 50, "limit": 100, "premium": 20},
         {"name": "Blaze", "perils": ["Fire"], "attachment": 20, "limit": 60, "premium": 15},
         {"name": "Both", "perils": ["Fire", "Gale"], "attachment": 150, "limit": 50, "premium": 5}]}]}
    `
  expected = """
    == Year 1 from seed 89, under Side by side ==

    Date    Loss          Claims  Amount  Insurer keeps   Wind           Blaze  Both
    22 Aug  Gale 1             3  120.00          50.00  70.00               -     -
    28 Aug  Fire               1   90.00          30.00      -  used up: 60.00     -
    15 Nov  Fire               1   90.00          90.00      -               -     -
            Other claims       1   70.00          70.00      -               -     -
            Total              6  370.00         240.00  70.00           60.00  0.00

    Layer   Limit   Used  Restored  Price  Used up on
    Wind   100.00  70.00      0.00   0.00           -
    Blaze   60.00  60.00      0.00   0.00      28 Aug
    Both    50.00   0.00      0.00   0.00           -

    Opening funds    400.00
    Income           365.00
    Claims          -370.00
    Premium          -40.00
    Reinstatements     0.00
    Recovered        130.00
    Closing funds    485.00

    Funds are lowest on 1 Jan, at 361.00. They never run short.

    Lowest funds in each month
    Jan  361.00  |#############################
    Feb  392.00  |################################
    Mar  420.00  |##################################
    Apr  451.00  |####################################
    May  481.00  |#######################################
    Jun  457.00  |#####################################
    Jul  472.00  |######################################
    Aug  503.00  |########################################
    Sep  460.00  |#####################################
    Oct  484.00  |#######################################
    Nov  449.00  |####################################
    Dec  455.00  |#####################################

    """
  expect_output(text, "replay study.json 1", expected)
}

fn site(letter: Str, per_year: F64) -> Text {
  peril("Site {letter}", per_year, size: uniform(100, 900), delay_days: 40)
}

fn site_layer(letter: Str, more: Str) -> Text {
  terms = `"per_claim": true, "attachment": 100, "limit": 300, "premium": 20`
  layer("Site {letter}", [covering(["Site {letter}"]), terms, more])
}

test "compare sums up a layer for each site, among claims that none of them covers" with scenarios {
  everyday = peril("Everyday", per_year: 20.0, size: uniform(1, 60), delay_days: 10)
  sites = ["A", "B", "C", "D", "E", "F", "G"].map(letter => site(letter, per_year: 0.4))
  shared = ["A", "B", "C", "D"].map(
    letter => site_layer(letter, `"share_percent": 80, "recovery_days": 30`)
  )
  restored = ["E", "F", "G", "H"].map(
    letter => site_layer(letter, `"reinstatement_percents": [50], "yearly_deductible": 50`)
  )
  for_all = layer("Any", [`"attachment": 250, "limit": 400, "premium": 50, "recovery_days": 20`])
  text = study_of(
    seed: 3,
    years: 12,
    insurer: insurer(opening_funds: 700, yearly_income: 1500),
    perils: [everyday] + sites + [site("H", per_year: 0.0)],
    plans: [plan("Plain", [for_all]), plan("Sites", shared + [for_all] + restored)],
  )
  expected = """
    12 years from seed 3. Claims average 2,020 a year.

    Cost in an average year
    Plan   Premium  Reinstatements  Recovered  Net cost  Claims kept
    Plain       50               0        345      -295        1,675
    Sites      210               7        715      -498        1,305

    Lowest funds (they open at 700, and are short below 0)
    Plan   Runs short         95% range  By 31 Dec  Ends short  1 in 10  1 in 100  1 in 200   Worst  In year
    Plain      33.33%  13.81% to 60.94%     25.00%      25.00%   -1,839         -         -  -1,839        2
    Sites      25.00%   8.89% to 53.23%     25.00%      16.67%   -1,082         -         -  -1,082        2

    When protection runs out
    Plan   Layer   Average paid     Hit  Used up  Median date  First in year
    Plain  Any              345  91.67%   66.67%       13 Aug              1
    Sites  Site A            29  16.67%    8.33%       13 Aug              7
    Sites  Site B            80  33.33%   33.33%       19 Jul              1
    Sites  Site C            97  58.33%   16.67%        6 Nov              6
    Sites  Site D            73  41.67%   25.00%        4 Nov              2
    Sites  Any              213  83.33%   25.00%       17 Sep              2
    Sites  Site E            57  33.33%    0.00%            -              -
    Sites  Site F           100  41.67%    0.00%            -              -
    Sites  Site G            66  33.33%    0.00%            -              -
    Sites  Site H             0   0.00%    0.00%            -              -

    From cheapest to dearest
    Sites  costs least
    Plain  costs 203 a year more than Sites, and runs short no less often (too close to call)

    """
  expect_comparison(text, expected)
}

fn scenario_names(numbers: [Int]) -> List<Text> { numbers.map(number => "Scenario {number}") }

test "years lists layers that name many scenarios, in any order" with scenarios {
  names = scenario_names([1, 2, 3, 4, 5, 6, 7, 8, 9, 10, 11, 12])
  storm = `
    "storm": {"claims": {"kind": "fixed", "value": 6}, "hours": {"kind": "fixed", "value": 100}}
    `
  rare = names.map(
    name => peril(name, per_year: 0.15, size: uniform(20, 200), delay_days: 10, more: [storm])
  )
  gale = peril("Gale", per_year: 1.0, size: fixed(90), delay_days: 10, more: [storm])
  first = layer("First", [
    `"attachment": 100, "limit": 200, "premium": 80, "recovery_days": 30`,
    `"reinstatement_percents": [100]`,
    covering(names),
  ])
  second = layer("Second", [
    `"attachment": 300, "limit": 400, "premium": 40, "recovery_days": 30`,
    deadline(20),
    covering(scenario_names([12, 11, 10, 9, 8, 7, 6, 5, 4])),
  ])
  text = study_of(
    seed: 5,
    years: 4,
    insurer: insurer(opening_funds: 1000, yearly_income: 730),
    perils: rare + [gale],
    plans: [24, 96].map(
      hours => plan("{hours} hours", [first, second], [field("hours_clause", hours)])
    ),
  )
  expected = """
    year,plan,claims,kept,recovered,premium,reinstatements,lowest_funds,lowest_day,closing_funds,runs_short,layers_used_up
    1,24 hours,1154.62,628.29,526.33,120.00,80.00,515.67,181,901.71,0,1
    1,96 hours,1154.62,354.62,800.00,120.00,80.00,515.67,181,1175.38,0,2
    2,24 hours,2900.75,2100.75,800.00,120.00,80.00,-853.41,273,-570.75,1,2
    2,96 hours,2900.75,2100.75,800.00,120.00,80.00,-754.75,273,-570.75,1,2
    3,24 hours,2601.48,2121.19,480.29,120.00,80.00,-681.19,320,-591.19,1,1
    3,96 hours,2601.48,1801.48,800.00,120.00,80.00,-361.48,320,-271.48,1,2
    4,24 hours,1459.86,995.56,464.30,120.00,80.00,203.08,338,534.44,0,0
    4,96 hours,1459.86,799.26,660.60,120.00,80.00,362.74,341,730.74,0,1

    """
  expect_output(text, "years study.json", expected)
}
