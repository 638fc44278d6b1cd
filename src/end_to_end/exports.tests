// What `years` and `claims` print.
import csv
import server/scenarios { run_command }
import /src/main { with_study }
import /src/money { Money }
import /src/samples { calm_study, small_study }

test "years lists each plan in each year" with scenarios {
  with_study(calm_study.replace("60}", "160}"), () => {
    expect run_command("years study.json --years 2").stdout.lines()[1..] == [
      "1,Dear,0.00,0.00,0.00,160.00,0.00,-59.00,1,305.00,1,0",
      "1,Bare,0.00,0.00,0.00,0.00,0.00,100.00,1,465.00,0,0",
      "2,Dear,0.00,0.00,0.00,160.00,0.00,-59.00,1,305.00,1,0",
      "2,Bare,0.00,0.00,0.00,0.00,0.00,100.00,1,465.00,0,0",
    ]
  })
}

data ClaimRow { amount: Money }
data YearRow { year: Int, claims: Money }
ClaimRow is csv.Csv
YearRow is csv.Csv

test "the claims that are listed are the ones that every plan faced" with scenarios {
  with_study(small_study, () => {
    listed = csv.decode<ClaimRow>(run_command("claims study.json 3 --seed 9").stdout, ',')
    total = listed.sum(row => row.amount)
    rows = csv.decode<YearRow>(run_command("years study.json --years 4 --seed 9").stdout, ',')
    expect total > 0 and rows.filter(row => row.year == 3).map(row => row.claims) == [total, total]
  })
}
