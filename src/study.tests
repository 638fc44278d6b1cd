import ./layers { Layer }
import ./samples { small_study }

const example: [u8] = embed "../examples/coast.json"

fn refusal(original: Str, replacement: Str) -> Text {
  expect small_study.contains(original)
  _ = read(small_study.replace(original, replacement)) catch e { return "{e}" }
  "accepted"
}

fn all_outcomes(study: Study) -> List<List<Outcome>> {
  var by_year = List<List<Outcome>>()
  study.each_year((number, outcomes) => {
    by_year.push(copy outcomes)
    expect number == by_year.size
  })

  by_year
}

test "the example is a valid study" { expect read(example).plans.size == 4 }

test "a study has the defaults that README.md gives" {
  brief = read(small_study.replace(`"seed": 5,`, "").replace(`"years": 300,`, ""))
  expect (brief.seed, brief.years, brief.insurer.minimum_funds) == (1, 10_000, 0)
  expect brief.perils[1].swing == 0.0 and brief.perils[1].season.minutes() == 365 * 1440
  expect brief.plans[1].hours_clause == 72 and brief.plans[1].layers[0].share_percent == 100
  high = brief.plans[1].layers[1]
  expect high.recovery_days == 0 and high.reinstatement_percents.is_empty()
  expect high.perils is none and not high.per_claim and high.yearly_deductible == 0
  expect high.settle_within_days is none
}

test "a mistake in a study is refused, with its place" {
  expect refusal(`"limit": 300`, `"limit": 300.01`)
    == `"plans[1]": each layer must attach at or above the top of the one before it, `
      + `among those of its kind (per claim or per loss) that share a peril`
  expect refusal(`"limit": 300`, `"limit": 0`)
    == `"plans[1].layers[0].limit": must be more than 0 and at most 1000000000000000`
  expect refusal(`"limit": 300`, `"limit": 299.999`)
    == `"plans[1].layers[0].limit": must have at most 2 digits after the point`
  expect refusal(`"limit": 300`, `"limit": 1e15`)
    == `"plans[1].layers[0]": the limit and its reinstatements are too large to count`
  expect refusal(`"premium": 300`, `"premium": -1`)
    == `"plans[1].layers[0].premium": must be 0 to 1000000000000000`
  expect refusal(`"premium": 300`, `"premium": 1e15`)
    == `"plans[1].layers[0]": the premium and its reinstatements are too large to count`
  expect refusal(`"premium": 150`, `"premium": 1e15`)
    == `"plans[1]": the layers' premiums are too large to count`
  expect refusal(`"share_percent": 80`, `"share_percent": 101`)
    == `"plans[1].layers[1].share_percent": must be more than 0 and at most 100`
  expect refusal(`"share_percent": 80`, `"yearly_deductible": -0.01`)
    == `"plans[1].layers[1].yearly_deductible": must be 0 to 1000000000000000`
  expect refusal(`"30 Nov"`, `"31 Nov"`)
    == `"perils[0].season.to": must be a date such as 14 Sep, in a year of 365 days`
  expect refusal(`"mean": 200`, `"mean": 0`)
    == `"perils[0].size.mean": must be above 0, and at most 1e15`
  expect refusal(`"Bare"`, `"Covered"`) == `two plans have the same name`
  expect refusal(`"Leak"`, `"Gale"`) == `two perils have the same name`
  expect refusal(`"High"`, `"Low"`) == `"plans[1]": two layers have the same name`
  expect refusal(`"Bare"`, `" \n"`) == `"plans[0].name": must be a line of text that isn't blank`
  expect refusal(`"Bare"`, `"a\nb"`) == `"plans[0].name": has an invisible or control character`
  expect refusal(`"High"`, `"\u200f"`)
    == `"plans[1].layers[1].name": has an invisible or control character`
  expect refusal(`"share_percent": 80`, `"perils": ["Leak\u200f"]`)
    == `"plans[1].layers[1].perils[0]": has an invisible or control character`
  expect refusal(`"years": 300`, `"years": 0`) == `"years": must be at least 1`
  expect refusal(`"years": 300,`, `"years": 300`)
    == `must be JSON, but has a syntax error at line 4, column 3`
  expect refusal(`"recovery_days"`, `"recovery"`).ends_with("Did you mean recovery_days?")
}

test "a layer's perils have to be some of the study's, each named once" {
  share = `"share_percent": 80`
  expect refusal(share, `"perils": ["Leak", "Gale"]`) == "accepted"
  expect refusal(share, `"perils": []`)
    == `"plans[1].layers[1].perils": must name at least one peril`
  expect refusal(share, `"perils": null`) == `"plans[1].layers[1].perils": is null`
  expect refusal(share, `"perils": ["Leak", "Gale", "Leak"]`)
    == `"plans[1].layers[1].perils[2]": appears twice`
  expect refusal(share, `"perils": ["Leak", "Gale 1"]`)
    == `"plans[1].layers[1].perils": no peril is named Gale 1`
}

test "a deadline is a whole number of days, which may be less or more than recovery_days" {
  wait = `"recovery_days": 10`
  days = each("0", "9", "11", "1000000000")
  expect refusal(wait, wait + `, "settle_within_days": ` + days) == "accepted"
}

test "any other deadline is refused by name" {
  days = each("-1", "1000000001", "1e30", "1.5", "null", "true", `"5"`, "[5]")
  expect refusal(`"recovery_days": 10`, `"settle_within_days": ` + days)
    .starts_with(`"plans[1].layers[0].settle_within_days": `)
}

test "a layer for one peril ignores another that has the name of one of its storms" {
  lookalike = read(small_study.replace("Leak", "Gale 1"))
  layer = Layer { name: "All", perils: Set.of(["Gale 1"]), attachment: 0, limit: 9999, premium: 0 }
  year = lookalike.year(1)
  (leaks, storm) = (year.sources.last() else never, year.sources[0])
  expect leaks.name == storm.name and leaks.claims.size > 0
  expect year.play(IndexedPlan(Plan { name: "Plan", layers: [layer] })).recovered
    == leaks.claims.sum(item => item.amount)
}

test "a plan faces the same years whatever other plans there are" {
  both = read(small_study)
  together = all_outcomes(both)
  expect together.size == 300
  expect together.all(outcomes => outcomes[0].claims() == outcomes[1].claims())

  alone = all_outcomes(Study { ..both, plans: [both.plans[1]] })
  expect alone.map(outcomes => outcomes[0]) == together.map(outcomes => outcomes[1])
}

test "a longer run begins with the years of a shorter one" {
  study = read(small_study)
  expect all_outcomes(Study { ..study, years: 257 }) == all_outcomes(study)[..257]
}
