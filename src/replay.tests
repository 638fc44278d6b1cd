import ./distributions
import ./layers { Layer }
import ./losses
import ./samples { claim_on, storm, unrelated }
import ./years

// Worked by hand. The gale's second claim is past the hours clause, and the late fire finds no
// cover.
test "a year is told loss by loss" {
  layer = Layer {
    name: "Cat",
    attachment: 30,
    limit: 100,
    premium: 20,
    recovery_days: 60,
    reinstatement_percents: [100],
  }

  year = Year.new(Insurer { opening_funds: 200, yearly_income: 0 }, [
    storm("Gale 1", "Gale", [claim_on(31, 130), claim_on(34, 150)]),
    unrelated("Fire", [claim_on(0, 10), claim_on(1, 30), claim_on(360, 40)]),
  ])

  expect report(year, Plan { name: "Plan", layers: [layer] }) == """
    Date    Loss          Claims  Amount  Insurer keeps              Cat
    1 Feb   Gale 1             1  130.00          30.00           100.00
    4 Feb   Gale 1             1  150.00          50.00  used up: 100.00
    27 Dec  Fire               1   40.00          40.00                -
            Other claims       2   40.00          40.00                -
            Total              5  360.00         160.00           200.00

    Layer   Limit    Used  Restored  Price  Used up on
    Cat    100.00  200.00    100.00  20.00       4 Feb

    Opening funds    200.00
    Income             0.00
    Claims          -360.00
    Premium          -20.00
    Reinstatements   -20.00
    Recovered        200.00
    Closing funds      0.00

    Funds are lowest on 14 Feb, at -140.00. They first run short on 14 Feb.

    Lowest funds in each month
    Jan     140.00                      |####################
    Feb    -140.00  !!!!!!!!!!!!!!!!!!!!|
    Mar    -140.00  !!!!!!!!!!!!!!!!!!!!|
    Apr    -140.00  !!!!!!!!!!!!!!!!!!!!|
    May      40.00                      |######
    Jun      40.00                      |######
    Jul      40.00                      |######
    Aug      40.00                      |######
    Sep      40.00                      |######
    Oct      40.00                      |######
    Nov      40.00                      |######
    Dec      40.00                      |######
    Later     0.00                      |

    """
}

// The first fire is deducted, the second takes all the cover, and the third finds no cover. Neither
// the small fire nor the theft reaches a layer of its own peril.
test "an unrelated claim has a row just if it has a slice in a layer of its peril" {
  risk = Layer {
    name: "Risk",
    perils: Set.of(["Fire"]),
    per_claim: true,
    attachment: 0.5,
    limit: 10,
    premium: 0,
    yearly_deductible: 10,
  }

  fires = [claim_on(0, 0.5), claim_on(1, 20), claim_on(2, 10.5), claim_on(3, 20)]
  year = Year.new(Insurer { opening_funds: 0, yearly_income: 0 }, [
    unrelated("Fire", fires),
    unrelated("Theft", [claim_on(1, 70)]),
  ])

  expect report(year, Plan { name: "Plan", layers: [risk] }).starts_with("""
    Date   Loss          Claims  Amount  Insurer keeps            Risk
    2 Jan  Fire               1   20.00          20.00               -
    3 Jan  Fire               1   10.50           0.50  used up: 10.00
    4 Jan  Fire               1   20.00          20.00               -
           Other claims       2   70.50          70.50               -
           Total              5  121.00         111.00           10.00
    """)
}

test "a per-claim layer's cell counts only the claims in that stretch of a storm" {
  risk = Layer { name: "Risk", per_claim: true, attachment: 0, limit: 50, premium: 0 }
  claims = [claim_on(0, 1), claim_on(1, 2), claim_on(5, 4), claim_on(6, 8)]
  gale = storm("Gale 1", "Gale", claims)
  year = Year.new(Insurer { opening_funds: 0, yearly_income: 0 }, [gale])
  expect report(year, Plan { name: "Plan", layers: [risk] }).starts_with("""
    Date   Loss    Claims  Amount  Insurer keeps   Risk
    1 Jan  Gale 1       2    3.00           0.00   3.00
    6 Jan  Gale 1       2   12.00           0.00  12.00
    """)
}

test "with no claims, funds are short only if they open short" (insurer: Insurer) {
  bare = Plan { name: "Bare", layers: [] }
  expect report(Year.new(Insurer { opening_funds: 0, yearly_income: 0 }, []), bare)
    .contains("Funds are lowest on 1 Jan, at 0.00. They never run short.")
  expect report(Year.new(insurer, []), bare).contains("short from the start")
    == (insurer.opening_funds < insurer.minimum_funds)
}

type SampleName = Int where 0 <= it <= 4
const peril_names: List<Text> = ["Gale", "Gale 1", "Gale 2", "Gale 1 1", "Gale 1 (unrelated)"]

fn sample_peril(name: Text, has_storms: Bool) -> years.Peril {
  one = distributions.Distribution.fixed(distributions.Fixed { value: 1.0 })
  shape = if has_storms { some(years.StormShape { claims: one, hours: one }) } else { none }
  years.Peril { name, per_year: 1.5, storm: shape, size: one, delay_days: one }
}

// The layer gives every claim a row.
test "only a storm's rows go by its name, and no other row's name changes" (
  has_storms: Map<SampleName, Bool>,
  per_claim: Bool,
  seed: Int,
) {
  perils = has_storms.map((name, is_stormy) => sample_peril(peril_names[name], is_stormy))
  year = Year.new(Insurer { opening_funds: 0, yearly_income: 0 }, years.generate(perils, seed, 1))
  layer = Layer { name: "All", per_claim, attachment: 0, limit: 1000, premium: 0 }
  rows = report(year, Plan { name: "Plan", layers: [layer] }).lines()
  column = rows[0].find_bytes("Loss") else panic("it's one of the headings")
  for i, loss in losses.in_date_order(year.sources, 72) {
    shown = rows[i + 1][column..].cut_text("  ").0
    is_a_storms = year.sources.any(source => source.kind == :storm and source.name == shown)
    expect is_a_storms == (loss.kind == :storm)
    if shown != loss.name {
      expect shown == "{loss.name} (unrelated)"
      expect year.sources.any(source => source.kind == :storm and source.name == loss.name)
    }
  }
}
