import ./layers { Layer }
import ./money { Amount }
import ./years { Claim, Source }

fn claim_on(day: Size, amount: Amount) -> Claim {
  Claim { minute: day * 1440, amount, paid_on: day + 10 }
}

// Worked by hand. The gale's second claim is past the hours clause, and the late fire finds no
// cover.
test "a year is told loss by loss" {
  layer = Layer {
    name: "Cat",
    attachment: 30,
    limit: 100,
    premium: 20,
    recovery_days: 60,
    reinstatement_percents: [100],
  }

  year = Year.new(Insurer { opening_funds: 200, yearly_income: 0 }, [
    Source { name: "Gale 1", kind: :storm, claims: [claim_on(31, 130), claim_on(34, 150)] },
    Source {
      name: "Fire",
      kind: :unrelated,
      claims: [claim_on(0, 10), claim_on(1, 30), claim_on(360, 40)],
    },
  ])

  expect report(year, Plan { name: "Plan", layers: [layer] }) == """
    Date    Loss          Claims  Amount  Insurer keeps              Cat
    1 Feb   Gale 1             1  130.00          30.00           100.00
    4 Feb   Gale 1             1  150.00          50.00  used up: 100.00
    27 Dec  Fire               1   40.00          40.00                -
            Other claims       2   40.00          40.00                -
            Total              5  360.00         160.00           200.00

    Layer   Limit    Used  Restored  Price  Used up on
    Cat    100.00  200.00    100.00  20.00       4 Feb

    Opening funds    200.00
    Income             0.00
    Claims          -360.00
    Premium          -20.00
    Reinstatements   -20.00
    Recovered        200.00
    Closing funds      0.00

    Funds are lowest on 14 Feb, at -140.00. They first run short on 14 Feb.

    Lowest funds in each month
    Jan     140.00                      |####################
    Feb    -140.00  !!!!!!!!!!!!!!!!!!!!|
    Mar    -140.00  !!!!!!!!!!!!!!!!!!!!|
    Apr    -140.00  !!!!!!!!!!!!!!!!!!!!|
    May      40.00                      |######
    Jun      40.00                      |######
    Jul      40.00                      |######
    Aug      40.00                      |######
    Sep      40.00                      |######
    Oct      40.00                      |######
    Nov      40.00                      |######
    Dec      40.00                      |######
    Later     0.00                      |

    """
}

test "with no claims, funds are short only if they open short" (insurer: Insurer) {
  bare = Plan { name: "Bare", layers: [] }
  expect report(Year.new(Insurer { opening_funds: 0, yearly_income: 0 }, []), bare)
    .contains("Funds are lowest on 1 Jan, at 0.00. They never run short.")
  expect report(Year.new(insurer, []), bare).contains("short from the start")
    == (insurer.opening_funds < insurer.minimum_funds)
}
